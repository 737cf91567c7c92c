// The visits that the biologist has asked crews for, by hand or by a plan.
import calls
import fields
import time { Date }
import server/backend { Now, ServerZone, Tx, User }
import ../share/calendar { Findings }
import ../share/plan_states { plan_state }
import ../share/weeks { Week, weeks_in_year }
import ./access
import ./bridges { Details }
import ./records { VisitRequest }
import ./state { State }

// A request is answered by any report that settles its week, so `findings` says if it's still open.
pub data Visit {
  bridge_id: Text,
  bridge: Details,
  week: Week,
  findings: Findings,
  is_asked_by_hand: Bool,
  plan_titles: List<Text>,
}

pub Visit is fields.Fields

export query list(user: User, db: State, now: Now, zone: ServerZone) -> List<Visit> {
  today = zone.to_local(now).date
  db.bridges.all().keys().flat_map(id => wanted_at(db, user, id, today))
}

fn wanted_at(db: State, user: User, bridge_id: Str, today: Date) -> List<Visit> {
  if db.visit_requests.count_under(bridge_id) == 0 and not db.has_plans(bridge_id) { return [] }
  (bridge, calendar) = (Details(access.bridge(db, bridge_id)), db.calendar(user, bridge_id))
  planned = db.plans_at(bridge_id).map(((_, plan)) => {
    (copy plan.title, plan_state(calendar, plan.start, plan.length, today).wanted())
  })

  var found = List<Visit>()
  for week in 0..weeks_in_year {
    is_asked_by_hand = db.visit_requests.has((bridge_id, week))
    plan_titles = planned
      .filter(((_, wanted)) => wanted.any(it => it.due.week == week))
      .map(((title, _)) => Text(title))
    if not is_asked_by_hand and plan_titles.is_empty() { continue }
    found.push(Visit {
      bridge_id,
      bridge,
      week,
      findings: calendar.weeks[week],
      is_asked_by_hand,
      plan_titles,
    })
  }

  found
}

export query asked_weeks(_user: User, db: State, bridge_id: Text) -> List<Week> {
  db.visit_requests.all().under(db.kept_id(bridge_id)).keys().map(key => key.1)
}

export mutation ask(user: User, edit db: State, edit tx: Tx, bridge_id: Text, week: Week) {
  access.permit(tx, :plan)
  _ = access.bridge(db, bridge_id)
  status = db.calendar(user, bridge_id).status(week)
  if status != :unchecked {
    fail calls.invalid("That week has already been found {status.name}.")
  }

  request = VisitRequest { asked_by: tx.user_id, asked_at: tx.now }
  db.visit_requests.put((db.kept_id(bridge_id), week), request)
}

// Cancels a request, or clears away one that's been answered. A plan may still want the week.
export mutation remove(edit db: State, edit tx: Tx, bridge_id: Text, week: Week) {
  access.permit(tx, :plan)
  db.visit_requests.remove((db.kept_id(bridge_id), week))
}
