// Painting and repair jobs, which the biologist schedules inside a window.
import calls
import time { Date }
import server/backend { Now, ServerZone, Tx, User }
import ../share/calendar { Status }
import ../share/weeks { DatedWeek, Length, Week, max_years_ahead, week_label, week_of }
import ./access
import ./bridges { Details }
import ./records { Job, Title }
import ./state { State }

pub data NewJob { title: Title, start: Date, length: Length }

// A week of a job that's no longer empty.
pub data Clash { key week: Week, status: Status }

pub data ListedJob {
  key id: Text,
  bridge_id: Text,
  bridge: Details,
  title: Text,
  start: DatedWeek,
  length: Length,
  clashes: List<Clash>,
}

// Whether this is the saved job, with a clash for just those of its weeks that aren't empty now.
spec fn shows(db: State, shown: ListedJob, job: Job) -> Bool {
  (shown.bridge_id, shown.start, shown.length) == (db.kept_id(job.bridge_id), job.start, job.length)
    and every clash: Clash {
      shown.clashes.has(clash)
        == (job.span().has(clash.week)
          and clash.status != :empty
          and clash.status == db.status_on_record(job.bridge_id, clash.week))
    }
}

fn listed(db: State, user: User, id: Str, job: Job) -> ListedJob {
  claim if succeeds { result.id == id and shows(db, result, job) }
  claim if succeeds and result.clashes.is_empty() { db.is_empty_throughout(job) }

  calendar = db.calendar(user, job.bridge_id)
  weeks = job.span().weeks().map(week => Clash { week, status: calendar.status(week) })
  clashes = weeks.filter(it => it.status != :empty)

  // Each day is in one of the job's weeks, and each of those is a clash unless it's empty.
  prove every day: Date {
    if 0 <= job.start.weeks_to(day) < job.length { job.span().has(week_of(day)) }
  }

  prove every week: Week {
    if job.span().has(week) and calendar.status(week) != :empty {
      clashes.has(Clash { week, status: calendar.status(week) })
    }
  }

  ListedJob {
    id,
    bridge_id: db.kept_id(job.bridge_id),
    bridge: Details(access.bridge(db, job.bridge_id)),
    title: job.title,
    start: job.start,
    length: job.length,
    clashes,
  }
}

// The jobs that haven't ended, soonest first, at one bridge or at all of them.
export query unfinished(
  user: User,
  db: State,
  now: Now,
  zone: ServerZone,
  bridge_id: Text?,
) -> List<ListedJob> {
  unfinished_on(db, user, zone.to_local(now).date, bridge_id)
}

fn unfinished_on(db: State, user: User, today: Date, bridge_id: Text?) -> List<ListedJob> {
  // A job is only shown with no clash while each of its days is in an empty week.
  claim if succeeds {
    every shown in result {
      db.jobs.row(shown.id) is some(job)
        and shows(db, shown, job)
        and (if shown.clashes.is_empty() { db.is_empty_throughout(job) })
    }
  }

  // No job is left out before its last day is over.
  claim if succeeds {
    every id, job in db.jobs.contents() {
      if job.start.last_day(job.length) returns last and last >= today {
        (bridge_id is some(asked) and not db.is_one_bridge(asked, job.bridge_id))
          or any shown in result { shown.id == id }
      }
    }
  }

  rows = db.jobs_ending_from(today.day_number())
  wanted =
    rows.filter(((_, job)) => bridge_id is not some(id) or db.is_one_bridge(id, job.bridge_id))
  found = wanted.map(((id, job)) => listed(db, user, id, job))
  prove every (id, _) in wanted {
    any shown in found { shown.id == id }
  }

  found.sorted_by(job => job.start.first_day())
}

export mutation schedule(
  user: User,
  edit db: State,
  edit tx: Tx,
  zone: ServerZone,
  bridge_id: Text,
  new_job: NewJob,
) {
  access.permit(tx, :plan)
  _ = access.bridge(db, bridge_id)
  start = starting_week(new_job.start, today: zone.to_local(tx.now).date)
  job = Job {
    bridge_id,
    title: new_job.title,
    start,
    length: new_job.length,
    scheduled_by: tx.user_id,
  }

  add(edit db, user, tx.new_id(), job)
}

pub fn add(edit db: State, user: User, id: Str, job: Job) {
  claim succeeds == every week: Week {
    if job.span().has(week) { old db.status_on_record(job.bridge_id, week) == :empty }
  }

  claim if succeeds { db.jobs.row(id) == job and db.is_empty_throughout(job) }

  calendar = db.calendar(user, job.bridge_id)
  if calendar.first_obstacle(job.span()) is some(week) {
    fail calls.invalid(
      "{week_label(week)} is {calendar.status(week).name}, so the job doesn't fit."
    )
  }

  db.jobs.insert(id, job)
  prove every week: Week {
    if job.span().has(week) { db.status_on_record(job.bridge_id, week) == :empty }
  }
}

fn starting_week(start: Date, today: Date) -> DatedWeek {
  claim if succeeds { result.first_day() == start and start >= today }

  // The survey options go by the same days.
  claim succeeds
    == any week: DatedWeek { week.first_day() == start and week.may_start_a_job(today) }

  if start < today { fail calls.invalid("That day has passed.", field: "start") }
  if start.year > today.year + max_years_ahead {
    fail calls.invalid("Check the year.", field: "start")
  }

  week = DatedWeek.containing(start)
  if week.first_day() != start {
    fail calls.invalid("Start on the first day of one of the calendar's weeks.", field: "start")
  }

  week
}

// A job is never edited, so its id is enough to say what the biologist saw.
export mutation cancel(edit db: State, edit tx: Tx, id: Text) {
  access.permit(tx, :plan)
  db.jobs.remove(id)
}
