// The surveys that the biologist has planned, each for a job on fixed dates.
import calls { Seen }
import time { Date }
import server/backend { Now, ServerZone, Tx, User }
import ../share/calendar { Calendar }
import ../share/plan_states { PlanState, plan_state }
import ../share/surveys { SurveyOption, option_at }
import ../share/weeks { DatedWeek, Length, Week }
import ./access
import ./bridges { Details }
import ./jobs
import ./records { Job, Plan, Title }
import ./state { State }

pub data ListedPlan {
  key id: Text,
  bridge_id: Text,
  bridge: Details,
  title: Text,
  start: DatedWeek,
  length: Length,
  state: PlanState,
}

// The page works out the options for this day, so that they're the ones that the server would save.
export query today(_user: User, now: Now, zone: ServerZone) -> Date { zone.to_local(now).date }

// Whether this is a saved plan, which is Ready just if it hasn't begun and all its weeks are empty.
spec fn is_shown_truly(db: State, shown: ListedPlan, day: Date) -> Bool {
  db.plans.row(shown.id) is some(plan)
    and (shown.bridge_id, shown.start, shown.length)
      == (db.kept_id(plan.bridge_id), plan.start, plan.length)
    and (shown.state is :ready)
      == (day <= plan.start.first_day() and every week: Week {
        if plan.start.span(plan.length).has(week) {
          db.status_on_record(plan.bridge_id, week) == :empty
        }
      })
}

// Returns a bridge's plans, each in the state that it's in on that day.
fn listed_at(db: State, user: User, bridge_id: Str, day: Date) -> List<ListedPlan> {
  claim if succeeds {
    every shown in result { is_shown_truly(db, shown, day) }
  }

  claim if succeeds {
    every id, plan in db.plans.contents() {
      if db.is_one_bridge(plan.bridge_id, bridge_id) {
        any shown in result { shown.id == id }
      }
    }
  }

  rows = db.plans_at(bridge_id)
  if rows.is_empty() { return [] }
  (bridge, calendar) = (Details(access.bridge(db, bridge_id)), db.calendar(user, bridge_id))
  rows.map(((id, plan)) => listed(db, bridge, calendar, id, plan, day))
}

fn listed(
  db: State,
  bridge: Details,
  calendar: Calendar,
  id: Str,
  plan: Plan,
  day: Date,
) -> ListedPlan {
  proved require db.plans.row(id) == plan
  proved require every week: Week {
    calendar.status(week) == db.status_on_record(plan.bridge_id, week)
  }

  claim result.id == id and is_shown_truly(db, result, day)

  ListedPlan {
    id,
    bridge_id: db.kept_id(plan.bridge_id),
    bridge,
    title: plan.title,
    start: plan.start,
    length: plan.length,
    state: plan_state(calendar, plan.start, plan.length, day),
  }
}

// Soonest first, at one bridge or at all of them.
export query list(
  user: User,
  db: State,
  now: Now,
  zone: ServerZone,
  bridge_id: Text?,
) -> List<ListedPlan> {
  list_on(db, user, zone.to_local(now).date, bridge_id)
}

fn list_on(db: State, user: User, day: Date, bridge_id: Text?) -> List<ListedPlan> {
  claim if succeeds {
    every shown in result { is_shown_truly(db, shown, day) }
  }

  // No plan is left out. A rule keeps each one's bridge on the list.
  claim if succeeds {
    every id, plan in db.plans.contents() {
      if any listed_id, _ in db.bridges.contents() { db.is_one_bridge(plan.bridge_id, listed_id) } {
        (bridge_id is some(asked) and not db.is_one_bridge(asked, plan.bridge_id))
          or any shown in result { shown.id == id }
      }
    }
  }

  ids: List<Text> = if bridge_id is some(id) { [id] } else { db.bridges.all().keys() }
  var found = List<ListedPlan>()
  for done, id in ids {
    invariant every shown in found { is_shown_truly(db, shown, day) }
    invariant every plan_id, plan in db.plans.contents() {
      if any earlier in ids[..done] { db.is_one_bridge(plan.bridge_id, earlier) } {
        any shown in found { shown.id == plan_id }
      }
    }

    found.append(listed_at(db, user, id, day))
  }

  found.sort_by(plan => (plan.start.number(), plan.id[..]))
  found
}

// The list of bridges shows only this, and so needn't be sent every plan.
export query flagged_count(user: User, db: State, now: Now, zone: ServerZone) -> Int {
  day = zone.to_local(now).date
  db.bridges.all().keys().sum(id => listed_at(db, user, id, day).count(it => it.state.is_flagged()))
}

export mutation save(
  user: User,
  edit db: State,
  edit tx: Tx,
  zone: ServerZone,
  bridge_id: Text,
  seen: Seen<SurveyOption>,
  title: Title,
) {
  access.permit(tx, :plan)
  _ = access.bridge(db, bridge_id)
  SurveyOption { start, length, .. } = seen.value
  current = option_at(db.calendar(user, bridge_id), start, length, zone.to_local(tx.now).date)
  if current != seen.value {
    fail calls.invalid("That's no longer an option with these visits. Look at the options again.")
  }

  db.plans.insert(tx.new_id(), Plan { bridge_id, title, start, length, planned_by: tx.user_id })
}

// A plan is never edited, so its id is enough to say what the biologist saw.
export mutation cancel(edit db: State, edit tx: Tx, id: Text) {
  access.permit(tx, :plan)
  _ = access.plan(db, id)
  db.plans.remove(id)
}

// The job takes over the plan's id.
export mutation schedule(user: User, edit db: State, edit tx: Tx, zone: ServerZone, id: Text) {
  // The plan goes, and one job comes, with its title and dates and with every day in an empty week.
  claim if succeeds {
    (old db).plans.row(id) is some(plan)
      and db.jobs.row(id) is some(job)
      and (job.bridge_id, job.title, job.start, job.length)
        == (plan.bridge_id, plan.title, plan.start, plan.length)
      and db.is_empty_throughout(job)
      and not db.plans.has(id)
      and db.plans.differs_only_at(old db.plans, id)
      and db.jobs.differs_only_at(old db.jobs, id)
  }

  access.permit(tx, :plan)
  Plan { bridge_id, title, start, length, .. } = access.plan(db, id)
  current = plan_state(db.calendar(user, bridge_id), start, length, zone.to_local(tx.now).date)
  if current is not :ready {
    fail calls.invalid("That plan is {current.label()}, and only a Ready one can be scheduled.")
  }

  db.plans.remove(id)
  jobs.add(edit db, user, id, Job { bridge_id, title, start, length, scheduled_by: tx.user_id })
}
