// Shows a report in full, with the verdicts that the reader may give on it.
import calls
import locale
import widgets/dialog
import ../../src/looks { Report, Ruling, Verdict }
import ../../src/reviews
import ./report_parts { Summary, has_history, subject, version_of }

pub view ReviewButton(report: Report, ...button) {
  if not report.offered.is_empty() or has_history(report) {
    name = if report.offered.is_empty() { "History" } else { "Review" }
    <button class="ghost small" aria-label="{name}: {locale.date(report.day)}" ...>{name}</button>
  }
}

pub view ReviewDialog(report: Report, on.close) {
  live decision = calls.deciding_on(version_of(report))

  <dialog.Dialog class="review" aria-label="Review a look" on.close={on.close()}>
    <form
      key={report.id}
      on.submit={
        await Server.reviews.review(@decision.seen, form)
        form.reset()
        await on.close()
      }
    >
      <Summary report={report}/>
      if not report.offered.is_empty() { <RulingFields offered={report.offered}/> }
      <footer>
        <button type="button" on.click={on.close()}>"Close"</button>
        if not report.offered.is_empty() { <button class="primary">"Save review"</button> }
      </footer>
    </form>
  </dialog.Dialog>
}

view RulingFields(offered: List<Ruling>) {
  <fieldset>
    <legend>"What should change?"</legend>

    // The key clears a tick if someone else's review changes what it would do.
    for ruling in offered key (ruling.animal, ruling.verdict) {
      <label>
        <input type="checkbox" name={ruling.animal.name} value={ruling.verdict.name}/>
        "{verb(ruling.verdict)} {subject(ruling.animal, ruling.verdict)}"
      </label>
    }
  </fieldset>
  <div><label>"Why?" <textarea name="reason" required></textarea></label></div>
  <small class="muted">
    "What's dismissed or withdrawn stays on record, and counts as unchecked."
  </small>
}

table verb(verdict: Verdict) -> Str {
  :dismiss  => "Dismiss"
  :withdraw => "Withdraw"
  :restore  => "Restore"
}
