// Correcting the day of a look.
import calls { Seen }
import server/backend { ServerZone, Tx, User }
import ./access
import ./looks
import ./records { Correction, Look, LookDay, Reason }
import ./reviews { Standing }
import ./state { State }

export mutation correct(
  user: User,
  edit db: State,
  edit tx: Tx,
  zone: ServerZone,
  seen: Seen<Standing>,
  day: LookDay,
  reason: Reason,
) {
  Standing { bridge_id, look_id, .. } = seen.value
  look = reviews.seen_look(db, user, seen)
  if access.correction_refusal(tx.user_id, tx.role, look, day) is some(refusal) {
    fail calls.forbidden(refusal)
  }

  looks.check_has_come(day, zone.to_local(tx.now).date)
  if day == look.day {
    fail calls.invalid("The look already has that day.", field: "day")
  }

  correction = Correction { from: look.day, to: day, reason, corrector_id: tx.user_id, at: tx.now }
  db.put_look(bridge_id, look_id, Look {
    ..look,
    day,
    corrections: look.corrections + [correction],
  })
}
