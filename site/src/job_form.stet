// Schedules a job, inside a window or on given dates.
import time { Date }
import widgets/dialog
import widgets/toasts
import ../../share/weeks { DatedWeek, Length, Span }
import ../../share/windows { starts_in }
import ../../src/jobs { NewJob }
import ../../src/records { Title }
import ./field { Field }
import ./today

pub view ScheduleDialog(bridge_id: Text, window: Span, length: Length, on.close) {
  // If the choices followed the date, one that passed would be replaced by the next, unnoticed.
  var opened_on = today.date_now()

  <JobDialog
    bridge_id={bridge_id}
    length={length}
    starts={starts_in(window, length, @opened_on)}
    on.close={on.close()}
  >
    "{length.with_noun("week", "weeks")} of work, in the window {window.label()}"
  </JobDialog>
}

// If a sighting closes the dates while this is open, the server refuses the job and says why.
pub view JobDialog(
  bridge_id: Text,
  length: Length,
  starts: List<DatedWeek>,
  children: view(),
  on.close,
) {
  fn schedule(title: Title, start: Date) {
    await Server.jobs.schedule(bridge_id, NewJob { title, start, length })
  }

  <dialog.Dialog aria-label="Schedule a job" on.close={on.close()}>
    <form
      on.submit={
        await schedule(form)
        form.reset()
        toasts.show("The job is scheduled.", kind: :success)
        await on.close()
      }
    >
      <hgroup>
        <h2>"Schedule a job"</h2>
        <p>children()</p>
      </hgroup>
      <Field label="Work" name="title" placeholder="Repaint the girders" required autofocus/>
      <div>
        <label>
          "Dates"
          <select name="start">
            for start in starts key start.first_day() {
              <option value={start.first_day()}>{start.label(length)}</option>
            }
          </select>
        </label>
      </div>
      <footer>
        <button type="button" on.click={on.close()}>"Cancel"</button>
        <button class="primary">"Schedule"</button>
      </footer>
    </form>
  </dialog.Dialog>
}
