// Reporting a look under a bridge, and reading the reports.
import calls
import fields
import time { Date }
import server/backend { ServerZone, Tx, User }
import ../share/calendar { Animal, Findings, Status }
import ../share/new_look { NewLook }
import ../share/weeks { Week, week_of }
import ./access
import ./account
import ./records { Look }
import ./state { State }

pub type Verdict = records.Verdict

// A verdict on one animal.
pub data Ruling { key animal: Animal, verdict: Verdict }

pub data PastReview { rulings: List<Ruling>, reason: Text, reviewer: Text, at: Moment }

pub data PastCorrection { from: Date, to: Date, reason: Text, corrector: Text, at: Moment }

// `bridge_id` is the one that it was sent to, which may have been merged since. `offered` has the
// rulings that the reader may make.
pub data Report {
  key id: Text,
  bridge_id: Text,
  day: Date,
  found: Findings,
  counted: Findings,
  note: Text,
  reporter: Text,
  reviews: List<PastReview>,
  corrections: List<PastCorrection>,
  offered: List<Ruling>,
  may_correct: Bool,
}

pub Report is fields.Fields

fn Report.new(db: State, user: User, bridge_id: Str, id: Str, look: Look) -> Report {
  Report {
    id,
    bridge_id,
    day: look.day,
    found: look.found,
    counted: look.counted,
    note: look.note,
    reporter: account.name_of(db, look.reporter_id),
    reviews: look.reviews.map(review => PastReview {
      rulings: rulings(review.birds, review.bats),
      reason: review.reason,
      reviewer: account.name_of(db, review.reviewer_id),
      at: review.at,
    }),
    corrections: look.corrections.map(correction => PastCorrection {
      from: correction.from,
      to: correction.to,
      reason: correction.reason,
      corrector: account.name_of(db, correction.corrector_id),
      at: correction.at,
    }),
    offered: rulings(look.open_verdict(:birds), look.open_verdict(:bats))
      .filter(ruling => access.verdict_refusal(user.id, user.role, look, ruling.verdict) is none),
    may_correct: access.correction_refusal(user.id, user.role, look, look.day) is none,
  }
}

fn rulings(birds: Verdict?, bats: Verdict?) -> List<Ruling> {
  var found = List<Ruling>()
  if birds is some(verdict) { found.push(Ruling { animal: :birds, verdict }) }
  if bats is some(verdict) { found.push(Ruling { animal: :bats, verdict }) }
  found
}

export query at_bridge(user: User, db: State, bridge_id: Text) -> List<Report> {
  // The page folds these into its calendar, so they have to say just what the saved looks do.
  claim if succeeds {
    every week: Week {
      every animal: Animal {
        every status: Status {
          db.is_on_record(bridge_id, week, animal, status) == any report in result {
            week_of(report.day) == week and report.counted.of(animal) == status
          }
        }
      }
    }
  }

  _ = access.bridge(db, bridge_id)
  db.looks_at(user, bridge_id).map(((key, look)) => Report(db, user, key.0, key.1, look))
}

pub data Sighting { bridge_id: Text, bridge_name: Text, report: Report }

// `next` is what to pass as `before` for the following page, if there is one.
pub data SightingPage { sightings: List<Sighting>, next: Text? }

export query sightings(
  user: User,
  db: State,
  before: Text,
  hides_imports: Bool = false,
) -> SightingPage {
  page = db.sightings(user, before, hides_imports)
  found = page.items.map((((bridge_id, id), look)) => Sighting {
    bridge_id: db.kept_id(bridge_id),
    bridge_name: access.bridge(db, bridge_id).name,
    report: Report(db, user, bridge_id, id, look),
  })

  SightingPage { sightings: found, next: page.next }
}

export mutation report(
  edit db: State,
  edit tx: Tx,
  zone: ServerZone,
  bridge_id: Text,
  look: NewLook,
) {
  claim if succeeds { is_saved(db, bridge_id, look) }

  _ = access.bridge(db, bridge_id)
  save(edit db, edit tx, zone.to_local(tx.now).date, bridge_id, look, none)
}

pub type PastLooks = List<NewLook> where it.size <= 1_000, "Import up to 1,000 looks at a time."

// Returns how many were added. One that's already saved is left out, so importing a file again
// doesn't bring back what's been dismissed or withdrawn since. But what an undo changed keeps
// nothing out, so that the right file comes in whole.
export mutation add_past(
  user: User,
  edit db: State,
  edit tx: Tx,
  zone: ServerZone,
  bridge_id: Text,
  past: PastLooks,
) -> Int {
  // No sighting is lost on the way in.
  claim if succeeds {
    every look in past {
      if look.birds == :occupied or look.bats == :occupied { is_saved(db, bridge_id, look) }
    }
  }

  access.permit(tx, :import_looks)
  _ = access.bridge(db, bridge_id)
  saved = db.looks_at(user, bridge_id).filter(((_, look)) => not look.reviews.any(it => it.is_undo))
  on_record = Set.of(saved.map(((_, look)) => identity(look.day, look.found, look.note)))
  new_looks = past.filter(look => not on_record.has(identity(look.day, look.findings(), look.note)))
  prove every (_, look) in saved { db.has_report(bridge_id, look.day, look.found, look.note) }
  prove every look in past {
    if look.birds == :occupied or look.bats == :occupied {
      new_looks.has(look) or is_saved(db, bridge_id, look)
    }
  }

  import_id = tx.new_id()
  for done, look in new_looks {
    invariant every earlier in new_looks[..done] { is_saved(db, bridge_id, earlier) }
    invariant every other in past {
      if is_saved(old db, bridge_id, other) { is_saved(db, bridge_id, other) }
    }

    save(edit db, edit tx, zone.to_local(tx.now).date, bridge_id, look, import_id)
  }

  new_looks.size
}

// Two sightings on one day may be different ones, of which the biologist has only dismissed one. So
// their notes tell them apart. Any other look has to stay withdrawn, even if its note is reworded.
fn identity(day: Date, found: Findings, note: Str) -> (Date, Findings, Text) {
  (day, found, if found.has_sighting() { note.trim() } else { "" })
}

spec fn is_saved(db: State, bridge_id: Str, look: NewLook) -> Bool {
  db.has_report(bridge_id, look.day, Findings { birds: look.birds, bats: look.bats }, look.note)
}

pub fn check_has_come(day: Date, today: Date) {
  if day > today {
    fail calls.invalid("That day hasn't come yet.", field: "day")
  }
}

fn save(edit db: State, edit tx: Tx, today: Date, bridge_id: Str, look: NewLook, import_id: Text?) {
  claim if succeeds { is_saved(db, bridge_id, look) }
  claim every other: NewLook {
    if is_saved(old db, bridge_id, other) { is_saved(db, bridge_id, other) }
  }

  check_has_come(look.day, today)
  if look.birds == :unchecked and look.bats == :unchecked {
    fail calls.invalid("Say what you found for birds, for bats, or for both.")
  }

  db.add_look(bridge_id, tx.new_id(), Look {
    day: look.day,
    found: look.findings(),
    counted: look.findings(),
    note: look.note,
    reporter_id: tx.user_id,
    reported_at: tx.now,
    import_id,
  })
}
