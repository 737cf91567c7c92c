// The date in a scene, which starts at 09:00 UTC on March 1, 2027.
import server/scenarios { checkpoint, move_clock, wait }
import ../../share/weeks { date }

// Makes it noon on that day.
pub fn set_date(day: Str) {
  move_clock(Duration.from_ms((date(day).start_of_day() + 12h).ms() - checkpoint().at))
}

// Lets time pass until two minutes before the first midnight.
pub fn wait_until_late() { wait(14h + 58m) }
