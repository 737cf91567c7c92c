// The surveys that the biologist has planned, each for a job on fixed dates.
import calls { Seen }
import time { Date }
import server/backend { Now, ServerZone, Tx, User }
import ../share/plan_states { PlanState, plan_state }
import ../share/surveys { SurveyOption, option_at }
import ../share/weeks { DatedWeek, Length }
import ./access
import ./bridges { Details }
import ./jobs
import ./records { Job, Plan, Title }
import ./state { State }

pub data ListedPlan {
  key id: Text,
  bridge_id: Text,
  bridge: Details,
  title: Text,
  start: DatedWeek,
  length: Length,
  state: PlanState,
}

// The page works out the options for this day, so that they're the ones that the server would save.
export query today(_user: User, now: Now, zone: ServerZone) -> Date { zone.to_local(now).date }

// Returns a bridge's plans as they stand on that day.
pub fn standing_at(db: State, user: User, bridge_id: Str, day: Date) -> List<ListedPlan> {
  rows = db.plans_at(bridge_id)
  if rows.is_empty() { return [] }
  (bridge, calendar) = (Details(access.bridge(db, bridge_id)), db.calendar(user, bridge_id))
  rows.map(((id, plan)) => ListedPlan {
    id,
    bridge_id: db.kept_id(bridge_id),
    bridge,
    title: plan.title,
    start: plan.start,
    length: plan.length,
    state: plan_state(calendar, plan.start, plan.length, day),
  })
}

// Soonest first, at one bridge or at all of them.
export query list(
  user: User,
  db: State,
  now: Now,
  zone: ServerZone,
  bridge_id: Text?,
) -> List<ListedPlan> {
  day = zone.to_local(now).date
  ids: List<Text> = if bridge_id is some(id) { [id] } else { db.bridges.all().keys() }
  var found = ids.flat_map(id => standing_at(db, user, id, day))
  found.sort_by(plan => (plan.start.number(), plan.id[..]))
  found
}

// The list of bridges shows only this, and so needn't be sent every plan.
export query flagged_count(user: User, db: State, now: Now, zone: ServerZone) -> Int {
  day = zone.to_local(now).date
  db.bridges.all()
    .keys()
    .sum(id => standing_at(db, user, id, day).count(it => it.state.is_flagged()))
}

export mutation save(
  user: User,
  edit db: State,
  edit tx: Tx,
  zone: ServerZone,
  bridge_id: Text,
  seen: Seen<SurveyOption>,
  title: Title,
) {
  access.permit(tx, :plan)
  _ = access.bridge(db, bridge_id)
  SurveyOption { start, length, .. } = seen.value
  current = option_at(db.calendar(user, bridge_id), start, length, zone.to_local(tx.now).date)
  if current != seen.value {
    fail calls.invalid("That's no longer an option with these visits. Look at the options again.")
  }

  db.plans.insert(tx.new_id(), Plan { bridge_id, title, start, length, planned_by: tx.user_id })
}

// A plan is never edited, so its id is enough to say what the biologist saw.
export mutation cancel(edit db: State, edit tx: Tx, id: Text) {
  access.permit(tx, :plan)
  _ = access.plan(db, id)
  db.plans.remove(id)
}

// The job takes over the plan's id.
export mutation schedule(user: User, edit db: State, edit tx: Tx, zone: ServerZone, id: Text) {
  access.permit(tx, :plan)
  Plan { bridge_id, title, start, length, .. } = access.plan(db, id)
  standing = plan_state(db.calendar(user, bridge_id), start, length, zone.to_local(tx.now).date)
  if standing is not :ready {
    fail calls.invalid("That plan is {standing.label()}, and only a Ready one can be scheduled.")
  }

  db.plans.remove(id)
  jobs.add(edit db, user, id, Job { bridge_id, title, start, length, scheduled_by: tx.user_id })
}
