// Listing and undoing a bridge's imports. An import is just the looks that have its id.
import calls { Seen }
import server/backend { Tx, User }
import ../share/calendar { Animal, Status }
import ./access
import ./account
import ./records { Look, Reason, Verdict }
import ./reviews
import ./state { State }

// What still counts of an import, with a look's birds and bats taken apart. None of its looks
// changes without a new review.
pub data Remainder { empties: Int, sightings: Int, review_count: Int }

pub data ListedImport {
  key id: Text,
  importer: Text,
  at: Moment,
  look_count: Int,
  remainder: Remainder,
}

fn Remainder.new(looks: [Look]) -> Remainder {
  Remainder {
    empties: count_findings(looks, :empty),
    sightings: count_findings(looks, :occupied),
    review_count: looks.sum(look => look.reviews.size),
  }
}

fn count_findings(looks: [Look], status: Status) -> Int {
  looks.sum(look => Animal.all.count(animal => look.counted.of(animal) == status))
}

fn ListedImport.new(db: State, id: Str, looks: [Look]) -> ListedImport {
  first = looks.first() else panic("an import has a look")
  ListedImport {
    id,
    importer: account.name_of(db, first.reporter_id),
    at: first.reported_at,
    look_count: looks.size,
    remainder: Remainder(looks),
  }
}

// Oldest first.
export query at_bridge(user: User, db: State, bridge_id: Text) -> List<ListedImport> {
  _ = access.bridge(db, bridge_id)
  var added = Map<Text, List<Look>>()
  for (_, look) in take db.looks_at(user, bridge_id) {
    id = copy look.import_id else continue
    added.get_or_insert(id, []).push(look)
  }

  added.map((id, looks) => ListedImport(db, id, looks))
}

// Whether nothing of a look counts any more, but for the sightings that were to stand.
spec fn is_undone(was: Look, now: Look, dismisses_sightings: Bool) -> Bool {
  every animal: Animal {
    now.counted.of(animal)
      == if was.counted.of(animal) == :occupied and not dismisses_sightings {
        :occupied
      } else {
        :unchecked
      }
  }
}

export mutation undo(
  user: User,
  edit db: State,
  edit tx: Tx,
  bridge_id: Text,
  import_id: Text,
  seen: Seen<Remainder>,
  dismisses_sightings: Bool,
  reason: Reason,
) {
  // All of the import's looks are undone, and no other look is changed or added.
  claim if succeeds {
    every key: (Text, Text) {
      if (old db).saved_look(key) is some(was)
          and was.import_id == import_id
          and db.is_one_bridge(key.0, bridge_id) {
        db.saved_look(key) is some(now) and is_undone(was, now, dismisses_sightings)
      } else {
        db.saved_look(key) == (old db).saved_look(key)
      }
    }
  }

  access.permit(tx, :undo_imports)
  rows = db.looks_at(user, bridge_id).filter(((_, look)) => look.import_id == import_id)
  if rows.is_empty() { fail calls.not_found("There's no such import.") }
  remainder = Remainder(rows.map(((_, look)) => copy look))
  seen.check_unchanged(remainder)
  if remainder.empties == 0 and remainder.sightings == 0 {
    fail calls.invalid("Nothing of this import still counts.")
  }

  if remainder.empties == 0 and not dismisses_sightings {
    fail calls.invalid("Only its sightings still count. Tick the box to dismiss them.")
  }

  for done, (key, look) in rows {
    invariant every other: (Text, Text) {
      if (old db).saved_look(other) is some(was) and rows[..done].has((other, was)) {
        db.saved_look(other) is some(now) and is_undone(was, now, dismisses_sightings)
      } else {
        db.saved_look(other) == (old db).saved_look(other)
      }
    }

    birds = verdict_on(look.counted.birds, dismisses_sightings)
    bats = verdict_on(look.counted.bats, dismisses_sightings)
    if birds is none and bats is none { continue }
    db.put_look(key.0, key.1, reviews.after_review(tx, look, birds, bats, reason, is_undo: true))
  }
}

table verdict_on(counted: Status, dismisses_sightings: Bool) -> Verdict? {
  :empty    | _    => :withdraw
  :occupied | true => :dismiss
  _         | _    => none
}
