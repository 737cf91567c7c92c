// What the table of reports, a review and a correction share: a saved report's findings, its
// history and the version of it that's being shown.
import locale
import ../../share/calendar { Animal }
import ../../src/looks { PastCorrection, PastReview, Report, Verdict }
import ../../src/reviews { LookVersion }
import ./animals { AnimalIcon, StatusLabel, animal_title }

// What a report found for one animal, which is struck out if it's been set aside.
pub view Finding(report: Report, animal: Animal) {
  found = report.found.of(animal)

  if report.counted.of(animal) == found {
    <StatusLabel status={found}/>
  } else {
    <span class="set-aside">
      <del>{found.label}</del>
      if found == :occupied { " dismissed" } else { " withdrawn" }
    </span>
  }
}

pub fn version_of(report: Report) -> LookVersion {
  LookVersion {
    bridge_id: report.bridge_id,
    look_id: report.id,
    review_count: report.reviews.size,
    correction_count: report.corrections.size,
  }
}

pub view Summary(report: Report) {
  live entries = history(report)

  <hgroup>
    <h2>"Look on {locale.date(report.day)}"</h2><p>"Reported by {report.reporter}"</p>
  </hgroup>
  <div class="row">
    for animal in Animal.all {
      <span class="row animal">
        <AnimalIcon animal={animal}/>
        {animal_title(animal)}
        <Finding report={report} animal={animal}/>
      </span>
    }
  </div>
  if not report.note.is_blank() { <p class="quote">{report.note}</p> }
  if not @entries.is_empty() {
    <ol class="list history">
      for i, entry in @entries key i {
        <li>
          <div>
            match entry {
              :review(review) => {
                {what_was_done(review)}
                <small>"{locale.moment_date(review.at)}: {review.reason}"</small>
              }
              :correction(PastCorrection { from, to, reason, corrector, at }) => {
                "{corrector} corrected the day from {locale.date(from)} to {locale.date(to)}"
                <small>"{locale.date_time(at)}: {reason}"</small>
              }
            }
          </div>
        </li>
      }
    </ol>
  }
}

pub fn has_history(report: Report) -> Bool { not history(report).is_empty() }

type Entry = review(PastReview) | correction(PastCorrection)

// Oldest first. This doesn't sort, so each kind keeps its order even if the clock was once set
// back.
fn history(report: Report) -> List<Entry> {
  var entries = List<Entry>(), done = 0
  for review in report.reviews {
    while report.corrections.get(done) is some(correction) and correction.at < review.at {
      entries.push(:correction(correction))
      done += 1
    }

    entries.push(:review(review))
  }

  for correction in report.corrections[done..] { entries.push(:correction(correction)) }
  entries
}

fn what_was_done(review: PastReview) -> Text {
  deeds = review.rulings.map(it => "{past_tense(it.verdict)} {subject(it.animal, it.verdict)}")
  "{review.reviewer} {deeds.join(" and ")}"
}

table past_tense(verdict: Verdict) -> Str {
  :dismiss  => "dismissed"
  :withdraw => "withdrew"
  :restore  => "restored"
}

pub table subject(animal: Animal, verdict: Verdict) -> Str {
  :birds | :dismiss  => "the bird sighting"
  :bats  | :dismiss  => "the bat sighting"
  :birds | :withdraw => "“no birds”"
  :bats  | :withdraw => "“no bats”"
  :birds | :restore  => "the finding for birds"
  :bats  | :restore  => "the finding for bats"
}
