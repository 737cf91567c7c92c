// The visits that the biologist has asked crews for, by hand or by a plan.
import calls
import fields
import time { Date }
import server/backend { Now, ServerZone, Tx, User }
import ../share/calendar { Calendar, Findings }
import ../share/plan_states { plan_state }
import ../share/surveys { is_in_time }
import ../share/weeks { Week, weeks_in_year }
import ./access
import ./bridges { Details }
import ./records { Plan, VisitRequest }
import ./state { State }

// A request is answered by any report that settles its week, so `findings` says if it's still open.
pub data Visit {
  bridge_id: Text,
  bridge: Details,
  week: Week,
  findings: Findings,
  is_asked_by_hand: Bool,
  plan_titles: List<Text>,
}

pub Visit is fields.Fields

// Whether it's one of a plan's unchecked weeks, there's time to visit it, and none is occupied.
spec fn plan_wants(db: State, plan: Plan, week: Week, today: Date) -> Bool {
  span = plan.start.span(plan.length)
  span.has(week)
    and db.status_on_record(plan.bridge_id, week) == :unchecked
    and is_in_time(week, plan.start, today)
    and every other: Week {
      not span.has(other) or db.status_on_record(plan.bridge_id, other) != :occupied
    }
}

spec fn is_wanted(db: State, bridge_id: Str, week: Week, today: Date) -> Bool {
  db.visit_requests.has((bridge_id, week)) or any _, plan in db.plans.contents() {
    db.is_one_bridge(plan.bridge_id, bridge_id) and plan_wants(db, plan, week, today)
  }
}

export query list(user: User, db: State, now: Now, zone: ServerZone) -> List<Visit> {
  list_on(db, user, zone.to_local(now).date)
}

fn list_on(db: State, user: User, today: Date) -> List<Visit> {
  // A bridge's week is listed once if a request or any plan wants it, and otherwise not at all.
  claim if succeeds { result.all_distinct(visit => (visit.bridge_id, visit.week)) }
  claim if succeeds {
    every id: Text {
      every week: Week {
        (any visit in result { visit.bridge_id == id and visit.week == week })
          == (db.bridges.has(id) and is_wanted(db, id, week, today))
      }
    }
  }

  var found = List<Visit>()
  ids = db.bridges.all().keys()
  for done, bridge_id in ids {
    invariant found.all_distinct(visit => (visit.bridge_id, visit.week))
    invariant every id: Text {
      every week: Week {
        (any visit in found { visit.bridge_id == id and visit.week == week })
          == (ids[..done].has(id) and is_wanted(db, id, week, today))
      }
    }

    found.append(wanted_at(db, user, bridge_id, today))
  }

  found
}

fn wanted_at(db: State, user: User, bridge_id: Str, today: Date) -> List<Visit> {
  claim if succeeds { result.all_distinct(visit => visit.week) }
  claim if succeeds {
    every visit in result { visit.bridge_id == bridge_id }
  }

  claim if succeeds {
    every week: Week {
      (any visit in result { visit.week == week }) == is_wanted(db, bridge_id, week, today)
    }
  }

  if db.visit_requests.count_under(bridge_id) == 0 and not db.has_plans(bridge_id) { return [] }
  (bridge, calendar) = (Details(access.bridge(db, bridge_id)), db.calendar(user, bridge_id))
  planned = wanted_by_plans(db, bridge_id, calendar, today)
  var found = List<Visit>()
  for week in 0..weeks_in_year {
    invariant found.all_distinct(visit => visit.week)
    invariant every other: Week {
      (any visit in found { visit.week == other })
        == (other < week and is_wanted(db, bridge_id, other, today))
    }

    is_asked_by_hand = db.visit_requests.has((bridge_id, week))
    plan_titles = planned.filter(it => it.0 == week).map(it => copy it.1)
    if not is_asked_by_hand and plan_titles.is_empty() { continue }
    found.push(Visit {
      bridge_id,
      bridge,
      week,
      findings: calendar.weeks[week],
      is_asked_by_hand,
      plan_titles,
    })
  }

  found
}

// Returns each week that a plan at this bridge wants, with the plan's title.
fn wanted_by_plans(
  db: State,
  bridge_id: Str,
  calendar: Calendar,
  today: Date,
) -> List<(Week, Text)> {
  proved require every week: Week {
    calendar.status(week) == db.status_on_record(bridge_id, week)
  }

  claim every week: Week {
    (any wanted in result { wanted.0 == week }) == any _, plan in db.plans.contents() {
      db.is_one_bridge(plan.bridge_id, bridge_id) and plan_wants(db, plan, week, today)
    }
  }

  var found = List<(Week, Text)>()
  rows = db.plans_at(bridge_id)
  for done, (_, plan) in rows {
    invariant every week: Week {
      (any wanted in found { wanted.0 == week })
        == any row in rows[..done] { plan_wants(db, row.1, week, today) }
    }

    prove every week: Week {
      calendar.status(week) == db.status_on_record(plan.bridge_id, week)
    }

    visits = plan_state(calendar, plan.start, plan.length, today).wanted()
    found.append(visits.map(visit => (visit.due.week, Text(plan.title))))
  }

  found
}

export query asked_weeks(_user: User, db: State, bridge_id: Text) -> List<Week> {
  db.visit_requests.all().under(db.kept_id(bridge_id)).keys().map(key => key.1)
}

export mutation ask(user: User, edit db: State, edit tx: Tx, bridge_id: Text, week: Week) {
  access.permit(tx, :plan)
  _ = access.bridge(db, bridge_id)
  status = db.calendar(user, bridge_id).status(week)
  if status != :unchecked {
    fail calls.invalid("That week has already been found {status.name}.")
  }

  request = VisitRequest { asked_by: tx.user_id, asked_at: tx.now }
  db.visit_requests.put((db.kept_id(bridge_id), week), request)
}

// Cancels a request, or clears away one that's been answered. A plan may still want the week.
export mutation remove(edit db: State, edit tx: Tx, bridge_id: Text, week: Week) {
  access.permit(tx, :plan)
  db.visit_requests.remove((db.kept_id(bridge_id), week))
}
