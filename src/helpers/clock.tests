// The date in a scene, which starts at 09:00 UTC on March 1, 2027.
import time
import server/scenarios { checkpoint, move_clock, wait }
import ../../share/weeks { date }

// Makes it noon on that day. No timer runs on the way, just as when a device sleeps.
pub fn set_date(day: Str) {
  move_clock(Duration.from_ms((date(day).start_of_day() + 12h).ms() - checkpoint().at))
}

pub fn current_date() -> time.Date {
  time.date(Moment.epoch() + Duration.from_ms(checkpoint().at))
}

pub fn move_to_next_day() { set_date("{current_date().plus_days(1) else never}") }

// Lets time pass until two minutes before the first midnight.
pub fn wait_until_late() { wait(14h + 58m) }
