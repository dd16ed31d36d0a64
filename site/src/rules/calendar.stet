// A household thinks in whole days, so the rules know nothing of hours or time zones.
import time

// A date on the kitchen's own calendar, counted from the start of 1970.
pub type Day = time.DayNumber

// Every Day lies between these two.
pub const earliest_day = -719_528
pub const latest_day = 2_932_896
