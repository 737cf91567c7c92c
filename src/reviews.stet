// Dismissing a sighting, withdrawing an "empty", and restoring either.
import calls { Seen }
import server/backend { Tx, User }
import ../share/calendar { Animal, Findings, Status }
import ./access
import ./records { Look, Reason, Review, Verdict }
import ./state { State }

// A look as its reviewer saw it. Nothing about a look changes without a new review or correction.
pub data LookVersion {
  bridge_id: Text,
  look_id: Text,
  review_count: Int,
  correction_count: Int = 0,
}

// Returns the look that was seen, or fails if it has changed since.
pub fn seen_look(db: State, user: User, seen: Seen<LookVersion>) -> Look {
  look = access.look(db, user, seen.value.bridge_id, seen.value.look_id)
  seen.check_unchanged(LookVersion {
    ..seen.value,
    review_count: look.reviews.size,
    correction_count: look.corrections.size,
  })

  look
}

export mutation review(
  user: User,
  edit db: State,
  edit tx: Tx,
  seen: Seen<LookVersion>,
  birds: Verdict?,
  bats: Verdict?,
  reason: Reason,
) {
  LookVersion { bridge_id, look_id, .. } = seen.value
  look = seen_look(db, user, seen)
  if birds is none and bats is none { fail calls.invalid("Tick what you want to change.") }
  db.put_look(bridge_id, look_id, after_review(tx, look, birds, bats, reason))
}

// Returns the look with one more review, or fails if the caller can't give those verdicts.
pub fn after_review(
  tx: Tx,
  look: Look,
  birds: Verdict?,
  bats: Verdict?,
  reason: Reason,
  is_undo: Bool = false,
) -> Look {
  counted = Findings { birds: decide(tx, look, :birds, birds), bats: decide(tx, look, :bats, bats) }
  var reviewed = Look { ..look, counted }
  reviewed.reviews.push(Review {
    birds,
    bats,
    reason,
    reviewer_id: tx.user_id,
    at: tx.now,
    is_undo,
  })

  reviewed
}

// Returns what the look counts as for one animal, after the verdict if there is one.
fn decide(tx: Tx, look: Look, animal: Animal, asked: Verdict?) -> Status {
  verdict = asked else return look.counted.of(animal)
  if access.verdict_refusal(tx.user_id, tx.role, look, verdict) is some(refusal) {
    fail calls.forbidden(refusal)
  }

  if look.open_verdict(animal) != verdict {
    fail calls.invalid("This report has nothing to {verdict.name} for {animal.name}.")
  }

  if verdict == :restore { look.found.of(animal) } else { :unchecked }
}
