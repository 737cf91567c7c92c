// Finds the dates on which a job would fit after a survey, and the visits that the survey needs.
import time { Date }
import ./calendar { Calendar, Findings }
import ./weeks {
  DatedWeek, Length, Span, Week, max_years_ahead, next_time, week_after, week_of, weeks_in_year,
}

// ## Visits

// A look at an unchecked week. `findings` says which animals are still to check.
pub data SurveyVisit { due: DatedWeek, findings: Findings }

// Whether a week, the next time that it comes, is over before the job starts.
pub fn is_in_time(week: Week, start: DatedWeek, today: Date) -> Bool {
  claim result == (next_time(week, today).last_day(1) < start.first_day())

  next_time(week, today).number() < start.number()
}

// Returns a visit for each unchecked week, soonest first.
pub fn visits_for(calendar: Calendar, span: Span, today: Date) -> List<SurveyVisit> {
  claim are_visits_for(calendar, span, today, result)

  var visits = List<SurveyVisit>()
  for count in 0..weeks_in_year {
    week = week_after(week_of(today), count)
    if span.has(week) and calendar.status(week) == :unchecked {
      visits.push(SurveyVisit { due: next_time(week, today), findings: calendar.weeks[week] })
    }
  }

  visits
}

// Whether these are one visit for each unchecked week, the next time that it comes, and no others.
pub spec fn are_visits_for(
  calendar: Calendar,
  span: Span,
  today: Date,
  visits: [SurveyVisit],
) -> Bool {
  visits.all_distinct(visit => visit.due.week)
    and (every visit in visits {
      visit.due == next_time(visit.due.week, today)
        and visit.findings == calendar.weeks[visit.due.week]
    })
    and every week: Week {
      (any visit in visits { visit.due.week == week })
        == (span.has(week) and calendar.status(week) == :unchecked)
    }
}

// ## Options

pub data SurveyOption { start: DatedWeek, length: Length, visits: List<SurveyVisit> }

pub fn SurveyOption.span(self) -> Span { @start.span(@length) }

pub fn option_at(calendar: Calendar, start: DatedWeek, job: Length, today: Date) -> SurveyOption? {
  if not start.may_start_a_job(today) { return none }
  if start.span(job).weeks().any(week => calendar.status(week) == :occupied) { return none }
  visits = visits_for(calendar, start.span(job), today)
  if visits.is_empty() or not visits.all(it => is_in_time(it.due.week, start, today)) {
    return none
  }

  SurveyOption { start, length: job, visits }
}

// The days that a job has to lie within, inclusive.
pub data Dates { start_from: Date, finish_by: Date? = none }

pub fn Dates.are_in_order(self) -> Bool { @finish_by is not some(last) or @start_from <= last }

fn Dates.hold(self, start: DatedWeek, job: Length) -> Bool {
  @start_from <= start.first_day() and (@finish_by is not some(last) or start.last_day(job) <= last)
}

// Returns every week in which the job may start and lie within the dates, soonest first.
fn starts_within(dates: Dates, job: Length, today: Date) -> List<DatedWeek> {
  count = (max_years_ahead + 1) * weeks_in_year
  coming = List.filled_by(count, i => DatedWeek.containing(today).plus(i))
  coming.filter(start => start.may_start_a_job(today) and dates.hold(start, job))
}

// Returns the earliest start within the dates that needs no survey.
pub fn first_clear_start(calendar: Calendar, job: Length, dates: Dates, today: Date) -> DatedWeek? {
  starts_within(dates, job, today)
    .first_where(start => calendar.first_obstacle(start.span(job)) is none)
}

const most_options = 3

// Returns the best options, of which no two share a week of the calendar.
pub fn options(calendar: Calendar, job: Length, dates: Dates, today: Date) -> List<SurveyOption> {
  all = starts_within(dates, job, today).filter_map(start => option_at(calendar, start, job, today))
  var shown = List<SurveyOption>()
  for _ in 0..most_options {
    apart = all.filter(option => not shown.any(above => above.span().meets(option.span())))
    best = apart.min_by(option => (option.visits.size, option.start.number())) else break
    shown.push(best)
  }

  shown
}
