// A household thinks in whole days, so the rules know nothing of hours or time zones.
import time

// A date on the kitchen's own calendar, counted from the start of 1970.
pub type Day = time.DayNumber

// No Day comes before this one.
pub const earliest_day = -719_528
