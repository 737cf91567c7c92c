// The day of a look is the one that the crew entered, or else the device's date when they began it.
// They begin it with their first entry in any field, and it keeps that day however late it's sent.
//
// The report form keeps to that in three steps:
// 1. A blank form suggests the device's date, with `suggest_day`. That's the draft's preset, so it
//    isn't an entry, it stops following the date once there is one, and it comes back with the
//    draft.
// 2. `DayField` keeps the suggestion up to date, with a timer of its own. The one in today.stet
//    runs on every screen, so it only looks once a minute.
// 3. The first entry may still come before that has noticed a device's waking. So the form calls
//    `settle_day` at each entry, which reads the date afresh for the first.
import editing { Draft }
import form_state
import time { Date }
import ../../share/new_look { LookDay }
import ./field { Field }
import ./look_draft { Entry }
import ./today

pub fn suggest_day(edit entry: Draft<Entry>, day: Date) {
  entry.look.day.set(LookDay.of(day) else return)
}

pub view DayField(edit entry: Draft<Entry>, edit suggested: Date) {
  // No timer runs while a device sleeps, and the page may hear nothing when it wakes.
  task follow_date {
    loop {
      await sleep(2s)
      @suggested = today.date_now()
    }
  }

  <Field
    label="Day of the look"
    type="date"
    value={edit @entry.look.day}
    required
    on.input={@entry.is_day_entered.set(true)}
  />
}

// While an entry is being handled, the form is only dirty if there was an earlier one. Entering the
// day that was suggested leaves it clean, and only `is_day_entered` shows that.
pub fn settle_day(edit entry: Draft<Entry>, suggested: Date, form_id: Str) {
  has_day = entry.is_day_entered.value() == true or form_state.is_dirty(form_id)
  if has_day { return }
  day = today.date_now()
  if day != suggested { entry.look.day.set(LookDay.of(day) else return) }
}
