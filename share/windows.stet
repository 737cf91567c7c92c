// Finds the windows for a job, and the weeks where one more visit could open a longer one.
import time { Date }
import ./calendar { Animal, Calendar, Observation, fold, was_found }
import ./weeks { DatedWeek, Length, Span, Week, week_after, week_of, weeks_in_year, weeks_until }

// ## Windows

// Whether the weeks on both sides of a span are ones that work can't run on into.
spec fn is_hemmed_in(calendar: Calendar, span: Span) -> Bool {
  calendar.status(week_after(span.first, -1)) != :empty
    and calendar.status(week_after(span.first, span.length)) != :empty
}

// A window is a run of empty weeks at its full length. If that's all year, it begins in January.
spec fn is_window(calendar: Calendar, span: Span) -> Bool {
  (every week: Week { not span.has(week) or calendar.status(week) == :empty })
    and if span.length == weeks_in_year { span.first == 0 } else { is_hemmed_in(calendar, span) }
}

// Returns the windows that are long enough for the job, by their first week.
pub fn windows(calendar: Calendar, job: Length) -> List<Span> {
  claim every span: Span {
    result.has(span) == (is_window(calendar, span) and span.length >= job)
  }

  claim result.all_distinct(window => window.first)

  if empty_weeks_from(calendar, 0) == weeks_in_year {
    prove every week: Week {
      week_after(0, week) == week and calendar.status(week) == :empty
    }

    return [Span { first: 0, length: weeks_in_year }]
  }

  var found = List<Span>()
  for first in 0..weeks_in_year {
    invariant every span: Span {
      found.has(span) == (span.first < first and is_window(calendar, span) and span.length >= job)
    }

    if calendar.status(week_after(first, -1)) == :empty { continue }
    length = empty_weeks_from(calendar, first)
    prove every span: Span {
      if span.first == first and is_window(calendar, span) { span.length == length }
    }

    if length >= job { found.push(Span { first, length }) }
  }

  found
}

// No crew is sent to work in a week when an animal was ever seen, or one that nobody has checked.
pub proof fn windows_are_safe(looks: [Observation], job: Length, window: Span, week: Week) {
  require windows(fold(looks), job).has(window) and window.has(week)
  claim every animal: Animal {
    was_found(looks, week, animal, :empty) and not was_found(looks, week, animal, :occupied)
  }
}

pub fn longest_window(calendar: Calendar) -> Span? {
  windows(calendar, 1).max_by(window => window.length)
}

// Returns the weeks of the next two years in which the job could start, and end inside the window.
pub fn starts_in(window: Span, job: Length, today: Date) -> List<DatedWeek> {
  claim every start: DatedWeek {
    result.has(start)
      == (window.covers(start.span(job))
        and start.first_day() >= today
        and start.weeks_to(today) >= -2 * weeks_in_year)
  }

  coming = List.filled_by(2 * weeks_in_year + 1, i => DatedWeek.containing(today).plus(i))
  prove every start: DatedWeek {
    if 0 <= -start.weeks_to(today) < coming.size { coming[-start.weeks_to(today)] == start }
  }

  coming.filter(start => window.covers(start.span(job)) and start.first_day() >= today)
}

// On no real day of a job that the form offers has an animal been seen in that week of any year,
// and both have been looked for.
pub proof fn offered_days_are_safe(
  looks: [Observation],
  job: Length,
  window: Span,
  today: Date,
  start: DatedWeek,
  day: Date,
) {
  require windows(fold(looks), job).has(window) and starts_in(window, job, today).has(start)
  require start.first_day() <= day <= start.last_day(job)
  claim day >= today
  claim every animal: Animal {
    was_found(looks, week_of(day), animal, :empty)
      and not was_found(looks, week_of(day), animal, :occupied)
  }
}

// Counts the empty weeks in a row that begin with `first`.
fn empty_weeks_from(calendar: Calendar, first: Week) -> Int {
  claim 0 <= result <= weeks_in_year
  claim every week: Week {
    weeks_until(first, week) >= result or calendar.status(week) == :empty
  }

  claim result == weeks_in_year or calendar.status(week_after(first, result)) != :empty

  for count in 0..weeks_in_year {
    invariant every week: Week {
      weeks_until(first, week) >= count or calendar.status(week) == :empty
    }

    if calendar.status(week_after(first, count)) != :empty { return count }
  }

  weeks_in_year
}

// Counts the empty weeks in a row that end with `last`.
fn empty_weeks_to(calendar: Calendar, last: Week) -> Int {
  claim 0 <= result <= weeks_in_year
  claim every week: Week {
    weeks_until(week, last) >= result or calendar.status(week) == :empty
  }

  claim result == weeks_in_year or calendar.status(week_after(last, -result)) != :empty

  for count in 0..weeks_in_year {
    invariant every week: Week {
      weeks_until(week, last) >= count or calendar.status(week) == :empty
    }

    if calendar.status(week_after(last, -count)) != :empty { return count }
  }

  weeks_in_year
}

// ## One more visit

// If `week` were found empty, it would be part of `window`. `longest_now` is the length of the
// longer of the two windows that it lies between, or 0 if there are none.
pub data Opening { key week: Week, window: Span, longest_now: Int }

pub type Gain = makes_job_fit | adds_room | still_short

pub fn Opening.gain(self, job: Length) -> Gain {
  if @longest_now >= job { return :adds_room }
  if @window.length >= job { :makes_job_fit } else { :still_short }
}

pub fn opening_at(calendar: Calendar, week: Week) -> Opening? {
  claim (result is none) == (calendar.status(week) != :unchecked)

  // The window has the week, needs no other visit, and is as long as it can be.
  claim if result is some(opening) {
    opening.week == week
      and opening.window.has(week)
      and (every other: Week {
        if opening.window.has(other) and other != week { calendar.status(other) == :empty }
      })
      and (opening.window.length == weeks_in_year or is_hemmed_in(calendar, opening.window))
  }

  // `longest_now` is the longest window that it would take in, or 0 if there's none.
  claim if result is some(opening) {
    (every span: Span {
      if is_window(calendar, span) and opening.window.covers(span) {
        span.length <= opening.longest_now
      }
    })
      and (opening.longest_now == 0 or any span: Span {
        is_window(calendar, span)
          and opening.window.covers(span)
          and span.length == opening.longest_now
      })
      and opening.longest_now < opening.window.length
  }

  if calendar.status(week) != :unchecked { return none }
  before = empty_weeks_to(calendar, week_after(week, -1))
  after = empty_weeks_from(calendar, week_after(week, 1))

  // If this is the only week that isn't empty, the runs on its two sides are the same one.
  length = min(before + 1 + after, weeks_in_year)
  window = Span { first: week_after(week, -before), length }
  if before > 0 {
    spec earlier = Span { first: window.first, length: before }
    prove is_window(calendar, earlier) and window.covers(earlier)
  }

  if after > 0 {
    spec later = Span { first: week_after(week, 1), length: after }
    prove is_window(calendar, later) and window.covers(later)
  }

  Opening { week, window, longest_now: max(before, after) }
}

// Each label is true. Take `visited` to be the calendar once the visit has found the bridge empty.
// "Would fit the job" then means that the job fits where it didn't before.
pub proof fn gains_are_true(calendar: Calendar, visited: Calendar, opening: Opening, job: Length) {
  require opening_at(calendar, opening.week) == opening
  require every week: Week {
    visited.status(week) == if week == opening.week { :empty } else { calendar.status(week) }
  }

  spec fits_now = any window in windows(calendar, job) { opening.window.covers(window) }
  spec fits_then = any window in windows(visited, job) { window.has(opening.week) }
  claim (opening.gain(job) == :makes_job_fit) == (fits_then and not fits_now)
  claim (opening.gain(job) == :adds_room) == (fits_then and fits_now)
  claim (opening.gain(job) == :still_short) == (not fits_then)

  // The window that was promised does open, and no other has that week.
  opened = if opening.window.is_whole_year() {
    Span { first: 0, length: weeks_in_year }
  } else {
    opening.window
  }

  prove is_window(visited, opened) and opened.has(opening.week)
  prove every span: Span {
    if is_window(visited, span) and span.has(opening.week) { span.length <= opened.length }
  }

  prove fits_then == (opened.length >= job)
  prove fits_now == (opening.longest_now >= job)
}

// Returns the visits that could open a longer window. Those that would make the job fit come first,
// then those that would add room, and among each the longest windows. A week with no empty neighbor
// is only of use to a job of one week.
pub fn openings(calendar: Calendar, job: Length) -> List<Opening> {
  claim every opening in result {
    opening_at(calendar, opening.week) == opening and (opening.window.length > 1 or job == 1)
  }

  claim every week: Week {
    if opening_at(calendar, week) is some(opening) and (opening.window.length > 1 or job == 1) {
      result.has(opening)
    }
  }

  claim result.all_distinct(opening => opening.week)
  claim every i in 1..result.size {
    if result[i].gain(job) == :makes_job_fit { result[i - 1].gain(job) == :makes_job_fit }
  }

  var found = List<Opening>()
  for week in 0..weeks_in_year {
    invariant found.all_distinct(opening => opening.week)
    invariant every opening in found { opening.week < week }

    opening = opening_at(calendar, week) else continue
    if opening.window.length > 1 or job == 1 { found.push(opening) }
  }

  found.sort_by(opening => (Int(opening.gain(job)), -opening.window.length))
  found
}
