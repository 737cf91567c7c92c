// The state that a plan is in. That's never saved, but worked out from today's date and the
// calendar.
import time { Date }
import ./calendar { Calendar }
import ./surveys { SurveyVisit, is_due, is_in_time, visits_for }
import ./weeks { DatedWeek, Length, Week }

// The visits are those that can still be made in time.
pub type PlanState =
  | missed
  | blocked(occupied: List<Week>)
  | ready
  | late(out_of_time: List<Week>, visits: List<SurveyVisit>)
  | surveying(visits: List<SurveyVisit>)

pub table PlanState.label(self) -> Str {
  :missed       => "Missed"
  :blocked(_)   => "Blocked"
  :ready        => "Ready"
  :late(_, _)   => "Late"
  :surveying(_) => "Surveying"
}

pub fn PlanState.is_flagged(self) -> Bool { self is :missed | :blocked(_) | :late(_, _) }

pub fn PlanState.wanted(self) -> List<SurveyVisit> {
  match self {
    :late(_, visits) | :surveying(visits) => visits
    :missed | :blocked(_) | :ready => []
  }
}

spec fn is_out_of_time(
  calendar: Calendar,
  start: DatedWeek,
  job: Length,
  today: Date,
  week: Week,
) -> Bool {
  start.span(job).has(week)
    and calendar.status(week) == :unchecked
    and not is_in_time(week, start, today)
}

// Whether a plan wants a visit in that week. One that's missed has no time left for any.
pub spec fn wants(
  calendar: Calendar,
  start: DatedWeek,
  job: Length,
  today: Date,
  week: Week,
) -> Bool {
  start.span(job).has(week)
    and calendar.status(week) == :unchecked
    and is_in_time(week, start, today)
    and every other: Week {
      not start.span(job).has(other) or calendar.status(other) != :occupied
    }
}

pub fn plan_state(calendar: Calendar, start: DatedWeek, job: Length, today: Date) -> PlanState {
  spec span = start.span(job)
  spec has_passed = start.first_day() < today
  spec has_occupied = any week: Week { span.has(week) and calendar.status(week) == :occupied }
  spec is_all_empty = every week: Week { not span.has(week) or calendar.status(week) == :empty }
  spec has_late = any week: Week { is_out_of_time(calendar, start, job, today, week) }
  claim (result is :missed) == has_passed
  claim (result is :blocked(_)) == (not has_passed and has_occupied)
  claim (result is :ready) == (not has_passed and is_all_empty)
  claim (result is :late(_, _)) == (not has_passed and not has_occupied and has_late)

  // It names just the weeks that are at fault.
  claim if result is :blocked(named) {
    every week: Week {
      named.has(week) == (span.has(week) and calendar.status(week) == :occupied)
    }
  }

  claim if result is :late(named, _) {
    every week: Week {
      named.has(week) == is_out_of_time(calendar, start, job, today, week)
    }
  }

  claim every visit in result.wanted() { is_due(calendar, today, visit) }
  claim every week: Week {
    (any visit in result.wanted() { visit.due.week == week })
      == wants(calendar, start, job, today, week)
  }

  if start.first_day() < today { return :missed }
  weeks = start.span(job).weeks()
  occupied = weeks.filter(week => calendar.status(week) == :occupied)
  if not occupied.is_empty() { return :blocked(occupied) }
  unchecked = weeks.filter(week => calendar.status(week) == :unchecked)
  if unchecked.is_empty() { return :ready }

  out_of_time = unchecked.filter(week => not is_in_time(week, start, today))
  visits =
    visits_for(calendar, start.span(job), today).filter(it => is_in_time(it.due.week, start, today))
  if out_of_time.is_empty() { :surveying(visits) } else { :late(out_of_time, visits) }
}
