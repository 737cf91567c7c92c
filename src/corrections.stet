// Correcting the day of a look.
import calls { Seen }
import server/backend { ServerZone, Tx, User }
import ../share/new_look { LookDay }
import ./access
import ./looks
import ./records { Correction, Look, Reason }
import ./reviews { LookVersion }
import ./state { State }

export mutation correct(
  user: User,
  edit db: State,
  edit tx: Tx,
  zone: ServerZone,
  seen: Seen<LookVersion>,
  day: LookDay,
  reason: Reason,
) {
  claim if succeeds { day <= zone.to_local(tx.now).date }

  // The look that was seen counts for just the same on its new day, and no other is changed or
  // added.
  claim if succeeds {
    every key: (Text, Text) {
      if key == (seen.value.bridge_id, seen.value.look_id) {
        (old db).saved_look(key) is some(was)
          and was.reviews.size == seen.value.review_count
          and was.corrections.size == seen.value.correction_count
          and db.saved_look(key) is some(now)
          and (now.day, now.counted) == (day, was.counted)
          and now.corrections.last()?.reason == reason
      } else {
        db.saved_look(key) == (old db).saved_look(key)
      }
    }
  }

  LookVersion { bridge_id, look_id, .. } = seen.value
  look = reviews.seen_look(db, user, seen)
  if access.correction_refusal(tx.user_id, tx.role, look, day) is some(refusal) {
    fail calls.forbidden(refusal)
  }

  looks.check_has_come(day, zone.to_local(tx.now).date)
  if day == look.day {
    fail calls.invalid("The look already has that day.", field: "day")
  }

  correction = Correction { from: look.day, to: day, reason, corrector_id: tx.user_id, at: tx.now }
  db.put_look(bridge_id, look_id, Look {
    ..look,
    day,
    corrections: look.corrections + [correction],
  })
}
