// The visits that the biologist has asked crews for.
import calls
import server/backend { Tx, User }
import ../share/calendar { Findings }
import ../share/weeks { Week }
import ./access
import ./bridges { Details }
import ./records { VisitRequest }
import ./state { State }

// A request is answered by any report that settles its week, so `findings` says if it's still open.
pub data Visit { bridge_id: Text, bridge: Details, week: Week, findings: Findings }

export query list(user: User, db: State) -> List<Visit> {
  db.visit_requests.all().keys().map(((bridge_id, week)) => Visit {
    bridge_id,
    bridge: Details(access.bridge(db, bridge_id)),
    week,
    findings: db.calendar(user, bridge_id).weeks[week],
  })
}

export query asked_weeks(_user: User, db: State, bridge_id: Text) -> List<Week> {
  db.visit_requests.all().under(db.kept_id(bridge_id)).keys().map(key => key.1)
}

export mutation ask(user: User, edit db: State, edit tx: Tx, bridge_id: Text, week: Week) {
  access.permit(tx, :plan)
  _ = access.bridge(db, bridge_id)
  status = db.calendar(user, bridge_id).status(week)
  if status != :unchecked {
    fail calls.invalid("That week has already been found {status.name}.")
  }

  request = VisitRequest { asked_by: tx.user_id, asked_at: tx.now }
  db.visit_requests.put((db.kept_id(bridge_id), week), request)
}

// Cancels a request, or clears away one that's been answered.
export mutation remove(edit db: State, edit tx: Tx, bridge_id: Text, week: Week) {
  access.permit(tx, :plan)
  db.visit_requests.remove((db.kept_id(bridge_id), week))
}
