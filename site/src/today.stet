// The date on this device, which is the person's own wherever the server is.
import locale
import time { Date }

// This is for drawing, and is behind for a moment after the device wakes. So a date that's kept, or
// that decides anything, comes from `date_now`.
pub var today = date_now()

pub fn date_now() -> Date { locale.local_date(Clock.now()) else time.date(Clock.now()) }

// A tab may stay open overnight, and no timer runs while its device sleeps.
task follow_date {
  loop {
    await sleep(1s)
    @today = date_now()
  }
}
