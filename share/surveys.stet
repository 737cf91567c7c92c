// Finds the dates on which a job would fit after a survey, and the visits that the survey needs.
import time { Date }
import ./calendar { Animal, Calendar, Findings }
import ./weeks {
  DatedWeek, Length, Span, Week, last_day, max_years_ahead, next_time, week_after, week_of,
  weeks_in_year, weeks_until,
}

// ## Visits

// A look at an unchecked week. `findings` says which animals are still to check.
pub data SurveyVisit { due: DatedWeek, findings: Findings }

// Whether a week, the next time that it comes, is over before the job starts.
pub fn is_in_time(week: Week, start: DatedWeek, today: Date) -> Bool {
  claim if next_time(week, today) returns due {
    result == (last_day(week, due.year) < start.first_day())
  }

  DatedWeek.containing(today).number() + weeks_until(week_of(today), week) < start.number()
}

// Returns a visit for each unchecked week, soonest first.
pub fn visits_for(calendar: Calendar, span: Span, today: Date) -> List<SurveyVisit> {
  claim are_visits_for(calendar, span, today, result)

  var visits = List<SurveyVisit>()
  for count in 0..weeks_in_year {
    invariant visits.all_distinct(visit => visit.due.week)
    invariant every visit in visits { is_due(calendar, today, visit) }
    invariant every week: Week {
      (any visit in visits { visit.due.week == week })
        == (span.has(week)
          and calendar.status(week) == :unchecked
          and weeks_until(week_of(today), week) < count)
    }

    week = week_after(week_of(today), count)
    if span.has(week) and calendar.status(week) == :unchecked {
      visits.push(SurveyVisit { due: next_time(week, today), findings: calendar.weeks[week] })
    }
  }

  visits
}

// Whether a visit is for the next time that its week comes, and has what's known of that week.
pub spec fn is_due(calendar: Calendar, today: Date, visit: SurveyVisit) -> Bool {
  -weeks_in_year < visit.due.weeks_to(today) <= 0
    and visit.findings == calendar.weeks[visit.due.week]
}

// Whether these are one visit for each unchecked week, and no others.
pub spec fn are_visits_for(
  calendar: Calendar,
  span: Span,
  today: Date,
  visits: [SurveyVisit],
) -> Bool {
  visits.all_distinct(visit => visit.due.week)
    and (every visit in visits { is_due(calendar, today, visit) })
    and every week: Week {
      (any visit in visits { visit.due.week == week })
        == (span.has(week) and calendar.status(week) == :unchecked)
    }
}

// ## Options

pub data SurveyOption { start: DatedWeek, length: Length, visits: List<SurveyVisit> }

pub fn SurveyOption.span(self) -> Span { @start.span(@length) }

// Whether a job may start then, and its weeks only lack visits that can be over before it does.
pub spec fn is_option(calendar: Calendar, start: DatedWeek, job: Length, today: Date) -> Bool {
  start.may_start_a_job(today)
    and (any week: Week {
      start.span(job).has(week) and calendar.status(week) == :unchecked
    })
    and every week: Week {
      if start.span(job).has(week) and calendar.status(week) != :empty {
        calendar.status(week) == :unchecked and is_in_time(week, start, today)
      }
    }
}

pub fn option_at(calendar: Calendar, start: DatedWeek, job: Length, today: Date) -> SurveyOption? {
  claim (result is not none) == is_option(calendar, start, job, today)
  claim if result is some(option) {
    (option.start, option.length) == (start, job)
      and are_visits_for(calendar, start.span(job), today, option.visits)
  }

  if not start.may_start_a_job(today) { return none }
  if start.span(job).weeks().any(week => calendar.status(week) == :occupied) { return none }
  visits = visits_for(calendar, start.span(job), today)
  if visits.is_empty() or not visits.all(it => is_in_time(it.due.week, start, today)) {
    return none
  }

  SurveyOption { start, length: job, visits }
}

// An option keeps its promise. Take `visited` to be the calendar once some of its visits have found
// none of the animals that they were to check for. The job then fits just if all of them have, so
// none is spare.
pub proof fn options_keep_their_promise(
  calendar: Calendar,
  option: SurveyOption,
  today: Date,
  made: [SurveyVisit],
  visited: Calendar,
) {
  require option_at(calendar, option.start, option.length, today) == option
  require every visit in made { option.visits.has(visit) }
  require every week: Week {
    every animal: Animal {
      visited.weeks[week].of(animal)
        == if any visit in made {
          visit.due.week == week and visit.findings.of(animal) == :unchecked
        } {
          :empty
        } else {
          calendar.weeks[week].of(animal)
        }
    }
  }

  claim (visited.first_obstacle(option.span()) is none)
    == every visit in option.visits { made.has(visit) }

  // Each visit can still be made, and leaves time to schedule the job.
  claim every visit in option.visits { today <= visit.due.last_day(1) < option.start.first_day() }
  claim every day: Date {
    if today <= day <= option.start.first_day() { option.start.may_start_a_job(day) }
  }
}

// The days that a job has to lie within, inclusive.
pub data Dates { start_from: Date, finish_by: Date? = none }

pub fn Dates.are_in_order(self) -> Bool { @finish_by is not some(last) or @start_from <= last }

fn Dates.hold(self, start: DatedWeek, job: Length) -> Bool {
  @start_from <= start.first_day() and (@finish_by is not some(last) or start.last_day(job) <= last)
}

// Returns every week in which the job may start and lie within the dates, soonest first.
fn starts_within(dates: Dates, job: Length, today: Date) -> List<DatedWeek> {
  claim every start: DatedWeek {
    result.has(start) == (start.may_start_a_job(today) and dates.hold(start, job))
  }

  count = (max_years_ahead + 1) * weeks_in_year
  coming = List.filled_by(count, i => DatedWeek.containing(today).plus(i))
  prove every start: DatedWeek {
    if 0 <= -start.weeks_to(today) < coming.size { coming[-start.weeks_to(today)] == start }
  }

  coming.filter(start => start.may_start_a_job(today) and dates.hold(start, job))
}

spec fn is_clear(
  calendar: Calendar,
  start: DatedWeek,
  job: Length,
  dates: Dates,
  today: Date,
) -> Bool {
  start.may_start_a_job(today) and dates.hold(start, job) and every week: Week {
    not start.span(job).has(week) or calendar.status(week) == :empty
  }
}

// Returns the earliest start within the dates that needs no survey.
pub fn first_clear_start(calendar: Calendar, job: Length, dates: Dates, today: Date) -> DatedWeek? {
  claim (result is none)
    == not any start: DatedWeek { is_clear(calendar, start, job, dates, today) }
  claim if result is some(start) { is_clear(calendar, start, job, dates, today) }

  starts_within(dates, job, today)
    .first_where(start => calendar.first_obstacle(start.span(job)) is none)
}

spec fn is_better_or_same(one: SurveyOption, other: SurveyOption) -> Bool {
  one.visits.size < other.visits.size
    or (one.visits.size == other.visits.size and one.start.first_day() <= other.start.first_day())
}

fn is_apart(option: SurveyOption, above: [SurveyOption]) -> Bool {
  not above.any(it => it.span().meets(option.span()))
}

const most_options = 3

// Returns the best options, of which no two share a week of the calendar.
pub fn options(calendar: Calendar, job: Length, dates: Dates, today: Date) -> List<SurveyOption> {
  claim result.size <= 3
  claim every i, option in result {
    option_at(calendar, option.start, job, today) == option
      and dates.hold(option.start, job)
      and is_apart(option, result[..i])
  }

  // No option that could have had a place is better than the one that has it, or is left out while
  // there's room. So none needs fewer visits than the first.
  claim every start: DatedWeek {
    if option_at(calendar, start, job, today) is some(other) and dates.hold(start, job) {
      (result.size == 3 or not is_apart(other, result)) and every i, option in result {
        if is_apart(other, result[..i]) { is_better_or_same(option, other) }
      }
    }
  }

  all = starts_within(dates, job, today).filter_map(start => option_at(calendar, start, job, today))
  var shown = List<SurveyOption>()
  for count in 0..most_options {
    invariant shown.size == count
    invariant every i, option in shown {
      all.has(option) and is_apart(option, shown[..i]) and every other in all {
        if is_apart(other, shown[..i]) { is_better_or_same(option, other) }
      }
    }

    apart = all.filter(option => is_apart(option, shown))
    best = apart.min_by(option => (option.visits.size, option.start.number())) else break
    shown.push(best)
  }

  shown
}
