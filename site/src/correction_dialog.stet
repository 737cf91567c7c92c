// Corrects the day of a look.
import calls
import locale
import widgets/dialog
import widgets/toasts
import ../../share/weeks { week_label, week_of }
import ../../src/corrections
import ../../src/looks { Report }
import ./field { Field }
import ./report_parts { Summary, version_of }

pub view CorrectionButton(report: Report, ...button) {
  if report.may_correct {
    <button class="ghost small" aria-label="Correct day: {locale.date(report.day)}" ...>
      "Correct day"
    </button>
  }
}

pub view CorrectionDialog(report: Report, on.close) {
  live decision = calls.deciding_on(version_of(report))

  <dialog.Dialog class="review" aria-label="Correct the day of a look" on.close={on.close()}>
    <form
      key={report.id}
      on.submit={
        await Server.corrections.correct(@decision.seen, form)
        form.reset()
        toasts.show("The day is corrected.", kind: :success)
        await on.close()
      }
    >
      <Summary report={report}/>
      if report.counted.has_sighting() {
        <p class="alert warning">
          "This sighting keeps work out of {week_label(week_of(report.day))}, so only the biologist can move it to another week."
        </p>
      }
      <Field label="New day" name="day" type="date" value={report.day} required autofocus/>
      <div><label>"Why?" <textarea name="reason" required></textarea></label></div>
      <small class="muted">
        "The look will count on the new day. Both days stay in its history."
      </small>
      <footer>
        <button type="button" on.click={on.close()}>"Cancel"</button>
        <button class="primary">"Save correction"</button>
      </footer>
    </form>
  </dialog.Dialog>
}
