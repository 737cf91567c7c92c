// A report in full, with its history, and the changes that the reader may make to it.
import calls
import locale
import widgets/dialog
import ../../share/calendar { Animal }
import ../../src/looks { PastCorrection, PastReview, Report, Ruling, Verdict }
import ../../src/reviews { LookVersion }
import ./animals { AnimalIcon, StatusLabel, animal_title }

// What a report found for one animal, which is struck out if it's been set aside.
pub view Finding(report: Report, animal: Animal) {
  found = report.found.of(animal)

  if report.counted.of(animal) == found {
    <StatusLabel status={found}/>
  } else {
    <span class="set-aside">
      <del>{found.label}</del>
      if found == :occupied { " dismissed" } else { " withdrawn" }
    </span>
  }
}

pub view ReviewButton(report: Report, ...button) {
  if not report.offered.is_empty() or not history(report).is_empty() {
    name = if report.offered.is_empty() { "History" } else { "Review" }
    <button class="ghost small" aria-label="{name}: {locale.date(report.day)}" ...>{name}</button>
  }
}

pub fn version_of(report: Report) -> LookVersion {
  LookVersion {
    bridge_id: report.bridge_id,
    look_id: report.id,
    review_count: report.reviews.size,
    correction_count: report.corrections.size,
  }
}

pub view ReviewDialog(report: Report, on.close) {
  live decision = calls.deciding_on(version_of(report))

  <dialog.Dialog class="review" aria-label="Review a look" on.close={on.close()}>
    <form
      key={report.id}
      on.submit={
        await Server.reviews.review(@decision.seen, form)
        form.reset()
        await on.close()
      }
    >
      <Summary report={report}/>
      if not report.offered.is_empty() { <RulingFields offered={report.offered}/> }
      <footer>
        <button type="button" on.click={on.close()}>"Close"</button>
        if not report.offered.is_empty() { <button class="primary">"Save review"</button> }
      </footer>
    </form>
  </dialog.Dialog>
}

pub view Summary(report: Report) {
  live entries = history(report)

  <hgroup>
    <h2>"Look on {locale.date(report.day)}"</h2><p>"Reported by {report.reporter}"</p>
  </hgroup>
  <div class="row">
    for animal in Animal.all {
      <span class="row animal">
        <AnimalIcon animal={animal}/>
        {animal_title(animal)}
        <Finding report={report} animal={animal}/>
      </span>
    }
  </div>
  if not report.note.is_blank() { <p class="quote">{report.note}</p> }
  if not @entries.is_empty() {
    <ol class="list history">
      for i, entry in @entries key i {
        <li>
          <div>
            match entry {
              :review(review) => {
                {what_was_done(review)}
                <small>"{locale.moment_date(review.at)}: {review.reason}"</small>
              }
              :correction(PastCorrection { from, to, reason, corrector, at }) => {
                "{corrector} corrected the day from {locale.date(from)} to {locale.date(to)}"
                <small>"{locale.date_time(at)}: {reason}"</small>
              }
            }
          </div>
        </li>
      }
    </ol>
  }
}

type Entry = review(PastReview) | correction(PastCorrection)

// Oldest first. This doesn't sort, so each kind keeps its order even if the clock was once set
// back.
fn history(report: Report) -> List<Entry> {
  var entries = List<Entry>(), done = 0
  for review in report.reviews {
    while report.corrections.get(done) is some(correction) and correction.at < review.at {
      entries.push(:correction(correction))
      done += 1
    }

    entries.push(:review(review))
  }

  for correction in report.corrections[done..] { entries.push(:correction(correction)) }
  entries
}

view RulingFields(offered: List<Ruling>) {
  <fieldset>
    <legend>"What should change?"</legend>

    // The key clears a tick if someone else's review changes what it would do.
    for ruling in offered key (ruling.animal, ruling.verdict) {
      <label>
        <input type="checkbox" name={ruling.animal.name} value={ruling.verdict.name}/>
        "{verb(ruling.verdict)} {subject(ruling.animal, ruling.verdict)}"
      </label>
    }
  </fieldset>
  <div><label>"Why?" <textarea name="reason" required></textarea></label></div>
  <small class="muted">
    "What's dismissed or withdrawn stays on record, and counts as unchecked."
  </small>
}

fn what_was_done(review: PastReview) -> Text {
  deeds = review.rulings.map(it => "{past_tense(it.verdict)} {subject(it.animal, it.verdict)}")
  "{review.reviewer} {deeds.join(" and ")}"
}

table verb(verdict: Verdict) -> Str {
  :dismiss  => "Dismiss"
  :withdraw => "Withdraw"
  :restore  => "Restore"
}

table past_tense(verdict: Verdict) -> Str {
  :dismiss  => "dismissed"
  :withdraw => "withdrew"
  :restore  => "restored"
}

table subject(animal: Animal, verdict: Verdict) -> Str {
  :birds | :dismiss  => "the bird sighting"
  :bats  | :dismiss  => "the bat sighting"
  :birds | :withdraw => "“no birds”"
  :bats  | :withdraw => "“no bats”"
  :birds | :restore  => "the finding for birds"
  :bats  | :restore  => "the finding for bats"
}
