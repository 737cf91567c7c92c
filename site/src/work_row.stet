// The row of a job or a plan, each of which is some work at a bridge, on fixed dates.
import widgets/dialog
import ../../share/weeks { DatedWeek, Length }

// `notes` go under the dates, and `controls` has the badge and the buttons.
pub view WorkRow(
  title: Text,
  bridge_id: Text,
  bridge_name: Text,
  start: DatedWeek,
  length: Length,
  notes: view(),
  controls: view(),
) {
  <li class="entry">
    <div>
      <strong>{title}</strong>
      <small><a href="/bridges/{bridge_id}?weeks={length}">{bridge_name}</a></small>
    </div>
    <div>
      "{start.label(length)} · {length.with_noun("week", "weeks")}"
      notes()
    </div>
    <span class="row">controls()</span>
  </li>
}

// Asks `question` first, and only cancels if the answer is `accept`.
pub view CancelButton(label: Text, question: Text, accept: Text, on.confirm) {
  action ask() {
    skip if running

    if await dialog.confirm(question, accept: accept, decline: "Keep it", is_destructive: true) {
      await on.confirm()
    }
  }

  <button class="ghost small" aria-label={label} on.click={ask()}>"Cancel"</button>
}
