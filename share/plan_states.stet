// How a plan stands. That's never saved, but worked out from today's date and the calendar.
import time { Date }
import ./calendar { Calendar }
import ./surveys { SurveyVisit, is_in_time, visits_for }
import ./weeks { DatedWeek, Length, Week }

// The visits are those that can still be made in time.
pub type PlanState =
  | missed
  | blocked(occupied: List<Week>)
  | ready
  | late(out_of_time: List<Week>, visits: List<SurveyVisit>)
  | surveying(visits: List<SurveyVisit>)

pub table PlanState.label(self) -> Str {
  :missed       => "Missed"
  :blocked(_)   => "Blocked"
  :ready        => "Ready"
  :late(_, _)   => "Late"
  :surveying(_) => "Surveying"
}

pub fn PlanState.is_flagged(self) -> Bool { self is :missed | :blocked(_) | :late(_, _) }

pub fn PlanState.wanted(self) -> List<SurveyVisit> {
  match self {
    :late(_, visits) | :surveying(visits) => visits
    :missed | :blocked(_) | :ready => []
  }
}

pub fn plan_state(calendar: Calendar, start: DatedWeek, job: Length, today: Date) -> PlanState {
  if start.first_day() < today { return :missed }
  weeks = start.span(job).weeks()
  occupied = weeks.filter(week => calendar.status(week) == :occupied)
  if not occupied.is_empty() { return :blocked(occupied) }
  unchecked = weeks.filter(week => calendar.status(week) == :unchecked)
  if unchecked.is_empty() { return :ready }

  out_of_time = unchecked.filter(week => not is_in_time(week, start, today))
  visits =
    visits_for(calendar, start.span(job), today).filter(it => is_in_time(it.due.week, start, today))
  if out_of_time.is_empty() { :surveying(visits) } else { :late(out_of_time, visits) }
}
