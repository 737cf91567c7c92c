// The date on this device, which is the person's own wherever the server is.
import locale
import time { Date }

// This is for drawing, and may be behind for a minute after the device wakes. So a date that's
// kept, or that decides anything, comes from `date_now`, as a look's day does in look_day.stet.
pub var today = date_now()

pub fn date_now() -> Date { locale.local_date(Clock.now()) else time.date(Clock.now()) }

// A tab may stay open overnight.
task follow_midnight {
  loop {
    await sleep(1m)
    @today = date_now()
  }
}
