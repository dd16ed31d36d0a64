// What day it is in the kitchen.
import locale
import ./rules/calendar { Day }

pub var today = read_today()

fn read_today() -> Day {
  (locale.local_date(Clock.now()) else panic("the clock is off the calendar")).day_number()
}

// The page stays open for weeks, so it has to notice midnight by itself.
task follow_the_clock {
  loop {
    await sleep(1m)
    @today = read_today()
  }
}

// Timers stop while a tablet sleeps.
task catch_up_on_waking {
  loop {
    await Window.wait_for(["visibilitychange", "focus"])
    @today = read_today()
  }
}
