// The 52 weeks of the circular calendar. They're fixed by date, and not by weekday, so that a day
// is in the same week every year. February 29 and December 31 each make their week eight days long.
import time { Date }

pub const weeks_in_year = 52

// Week 0 is January 1 to 7. People are only ever shown a week's dates.
pub type Week = Int where 0 <= it < weeks_in_year
pub type Length = Int where 1 <= it <= weeks_in_year, "Enter from 1 to 52 weeks."

const days_before_month = [0, 31, 59, 90, 120, 151, 181, 212, 243, 273, 304, 334]

const month_names = [
  "Jan", "Feb", "Mar", "Apr", "May", "Jun", "Jul", "Aug", "Sep", "Oct", "Nov", "Dec",
]

pub fn month_name(month: time.Month) -> Str { month_names[month - 1] }

// Counts from 0, in a year that has no leap day. So February 29 has the same number as March 1.
pub fn day_in_year(month: time.Month, day: time.Day) -> Int {
  days_before_month[month - 1] + day - 1
}

pub fn week_of(day: Date) -> Week {
  // Weeks are counted in sevens from January 1, by the real calendar. A leap day isn't counted, and
  // the year's last day joins the last week.
  claim result == min((days_into_year(day) - leap_days_before(day)) / 7, 51)

  min(day_in_year(day.month, day.day) / 7, weeks_in_year - 1)
}

spec fn days_into_year(day: Date) -> Int {
  time.epoch_day(day) - time.epoch_day(Date { year: day.year, month: 1, day: 1 })
}

spec fn leap_days_before(day: Date) -> Int {
  if day.month > 2 and time.days_in_month(day.year, 2) == 29 { 1 } else { 0 }
}

// Returns the week that's `count` later, or earlier if that's negative, round the circle.
pub fn week_after(week: Week, count: Int) -> Week {
  claim (result - week - count) % 52 == 0

  (week + count).floor_mod(weeks_in_year)
}

// How many weeks it takes to get from one to the other, going forward.
pub fn weeks_until(from: Week, to: Week) -> Week { week_after(to, -from) }

// Consecutive weeks, which may run across the new year.
pub data Span { first: Week, length: Length }

pub fn Span.last(self) -> Week { week_after(@first, @length - 1) }

pub fn Span.has(self, week: Week) -> Bool {
  // Every claim about a window rests on this. A week is in it before the new year, or after.
  claim result == (@first <= week < @first + @length or week + 52 < @first + @length)

  weeks_until(@first, week) < @length
}

pub fn Span.covers(self, inner: Span) -> Bool {
  claim result == every week: Week { not inner.has(week) or @has(week) }

  // A span that doesn't fit either begins outside this one, or runs on into the week after it.
  spec outside = if @has(inner.first) { week_after(@first, @length) } else { inner.first }
  fits = @is_whole_year() or weeks_until(@first, inner.first) + inner.length <= @length
  prove fits or (inner.has(outside) and not @has(outside))
  fits
}

pub fn Span.meets(self, other: Span) -> Bool {
  claim result == any week: Week { @has(week) and other.has(week) }

  @has(other.first) or other.has(@first)
}

pub fn Span.is_whole_year(self) -> Bool { @length == weeks_in_year }

pub fn Span.weeks(self) -> List<Week> {
  claim every week: Week { result.has(week) == @has(week) }

  weeks = List.filled_by(@length, i => week_after(@first, i))
  prove every week: Week {
    if @has(week) { weeks[weeks_until(@first, week)] == week }
  }

  weeks
}

// Such as "Nov 5 – Feb 11".
pub fn Span.label(self) -> Text {
  if @is_whole_year() { return "All year" }
  "{start_label(@first)} – {day_label(last_day(@last(), any_year))}"
}

pub fn Span.length_label(self) -> Text { @length.with_noun("week", "weeks") }
pub fn start_label(week: Week) -> Text { day_label(first_day(week, any_year)) }
pub fn week_label(week: Week) -> Text { Span { first: week, length: 1 }.label() }
pub fn day_label(day: Date) -> Text { "{month_name(day.month)} {day.day}" }

// ## Real dates

const any_year = 2001

pub fn first_day(week: Week, year: time.Year) -> Date {
  claim every day: Date {
    (result <= day) == (year < day.year or (year == day.year and week <= week_of(day)))
  }

  date_in(year, week * 7)
}

pub fn last_day(week: Week, year: time.Year) -> Date {
  claim every day: Date {
    (day <= result) == (day.year < year or (day.year == year and week_of(day) <= week))
  }

  date_in(year, if week == weeks_in_year - 1 { 364 } else { week * 7 + 6 })
}

// One of the calendar's weeks, in a particular year.
pub data DatedWeek { year: time.Year, week: Week }

pub fn DatedWeek.containing(day: Date) -> DatedWeek {
  DatedWeek { year: day.year, week: week_of(day) }
}

pub fn DatedWeek.plus(self, count: Int) -> DatedWeek {
  DatedWeek {
    year: @year + (@week + count).floor_div(weeks_in_year),
    week: week_after(@week, count),
  }
}

pub fn DatedWeek.span(self, length: Length) -> Span { Span { first: @week, length } }

// Weeks that follow each other have numbers that do, across the new year too.
pub fn DatedWeek.number(self) -> Int { @year * weeks_in_year + @week }

// How many weeks after this one the day's own week is.
pub spec fn DatedWeek.weeks_to(self, day: Date) -> Int {
  (day.year - @year) * weeks_in_year + week_of(day) - @week
}

pub fn DatedWeek.first_day(self) -> Date { first_day(@week, @year) }

// The last day of `length` weeks that begin with this one.
pub fn DatedWeek.last_day(self, length: Length) -> Date {
  // The days from the first to the last are just those of `length` weeks in a row.
  claim every day: Date {
    (@first_day() <= day <= result) == (0 <= @weeks_to(day) < length)
  }

  // So no real day of a job falls outside the weeks that were checked for it.
  claim every day: Date {
    if @first_day() <= day <= result { @span(length).has(week_of(day)) }
  }

  // Nor is a job given fewer days than were asked for.
  claim 7 * length <= time.days_between(@first_day(), result) + 1 <= 7 * length + 2

  last = @plus(length - 1)
  last_day(last.week, last.year)
}

// The dates of those weeks, such as "Dec 10, 2027 – Jan 14, 2028".
pub fn DatedWeek.label(self, length: Length) -> Text {
  (from, to) = (@first_day(), @last_day(length))
  first_year: Text = if from.year == to.year { "" } else { ", {from.year}" }
  "{day_label(from)}{first_year} – {day_label(to)}, {to.year}"
}

// When a week next comes round, which is now if it's this week.
pub fn next_time(week: Week, today: Date) -> DatedWeek {
  claim result.week == week and -weeks_in_year < result.weeks_to(today) <= 0

  DatedWeek.containing(today).plus(weeks_until(week_of(today), week))
}

// This only catches a slip in the year.
pub const max_years_ahead = 10

pub fn DatedWeek.may_start_a_job(self, today: Date) -> Bool {
  @first_day() >= today and @year <= today.year + max_years_ahead
}

fn date_in(year: time.Year, number: Int) -> Date {
  require 0 <= number < 365
  claim result.year == year and day_in_year(result.month, result.day) == number
  claim result.month != 2 or result.day != 29

  month = days_before_month.count(before => before <= number)
  Date.of(year, month, number - days_before_month[month - 1] + 1)
    else panic("every year has the days of a common year")
}
