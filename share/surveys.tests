import ./calendar { Observation, Status, fold }
import ./weeks { date }

pub fn calendar_from(looks: [(Str, Status, Status)]) -> Calendar {
  fold(looks.map(((day, birds, bats)) => Observation {
    day: date(day),
    findings: Findings { birds, bats },
  }))
}

pub const otter_run_looks: List<(Text, Status, Status)> = [
  ("2025-10-02", :empty, :empty),
  ("2025-10-09", :empty, :unchecked),
  ("2025-10-16", :empty, :empty),
  ("2025-10-30", :empty, :empty),
  ("2025-11-06", :unchecked, :occupied),
]

pub fn otter_run() -> Calendar {
  calendar_from(otter_run_looks.map(it => (it.0[..], it.1, it.2)))
}

fn options_on(
  calendar: Calendar,
  job: Length,
  today: Str = "2027-01-09",
  from: Str? = none,
  by: Str? = none,
) -> List<SurveyOption> {
  dates = Dates { start_from: date(from else today), finish_by: by.map(it => date(it)) }
  options(calendar, job, dates, date(today))
}

fn summary(found: [SurveyOption]) -> List<Text> {
  found.map(option => "{option.start.label(option.length)}: {option.visits.size}")
}

fn due_dates(option: SurveyOption) -> List<Text> { option.visits.map(it => it.due.label(1)) }

test "a bridge with no looks is surveyed this year, for a job in the next" {
  culvert = calendar_from([])
  found = options_on(culvert, 4)
  expect summary(found)
    == ["Jan 8 – Feb 4, 2028: 4", "Feb 5 – Mar 4, 2028: 4", "Mar 5 – Apr 1, 2028: 4"]
  expect due_dates(found[0]) == [
    "Jan 8 – Jan 14, 2027",
    "Jan 15 – Jan 21, 2027",
    "Jan 22 – Jan 28, 2027",
    "Jan 29 – Feb 4, 2027",
  ]
  expect options_on(culvert, 4, by: "2028-02-04") == found[..1]
  expect options_on(culvert, 4, by: "2028-02-03").is_empty()
  expect summary(options_on(culvert, 52)) == ["Jan 8, 2028 – Jan 7, 2029: 52"]
}

test "the fewest visits come first, however late the job then starts" {
  found = options_on(otter_run(), 5)
  expect summary(found)
    == ["Oct 1 – Nov 4, 2028: 2", "Jan 8 – Feb 11, 2028: 5", "Feb 12 – Mar 18, 2028: 5"]
  expect due_dates(found[0]) == ["Oct 8 – Oct 14, 2027", "Oct 22 – Oct 28, 2027"]
  expect found[0].visits.map(it => it.findings) == [Findings { birds: :empty }, Findings {}]
  expect options_on(otter_run(), 5, from: "2028-10-01")[0] == found[0]

  later = options_on(otter_run(), 5, from: "2028-10-02")
  expect summary(later)[0] == "Oct 1 – Nov 4, 2029: 2" and later[0].visits == found[0].visits
}

test "a visit that's due this week saves a year" {
  winter = calendar_from(["2025-12-18", "2025-12-31", "2026-01-10"].map(it => (it, :empty, :empty)))
  (today, job, visit) = each(
    ("2027-01-09", "Dec 17, 2028 – Jan 14, 2029", "Jan 1 – Jan 7, 2028"),
    ("2027-01-07", "Dec 17, 2027 – Jan 14, 2028", "Jan 1 – Jan 7, 2027"),
  )

  best = copy options_on(winter, 4, today: today)[0]
  expect best.start.label(4) == job and due_dates(best) == [visit]
}

test "an option starts no more than ten calendar years ahead, and never in the past" {
  culvert = calendar_from([])
  expect summary(options_on(culvert, 2, from: "2037-12-24")) == ["Dec 24, 2037 – Jan 7, 2038: 2"]
  expect options_on(culvert, 2, from: each("2037-12-25", "9999-12-31")).is_empty()
  expect options_on(culvert, 4, from: "0001-01-01", by: "9999-12-31") == options_on(culvert, 4)
}

test "a job can already be scheduled only if an empty run lies within the dates" {
  (job, by, expected) = each(
    (1, "2027-10-07", some(date("2027-10-01"))),
    (1, "2027-10-06", none),
    (2, "2040-01-01", none),
  )

  dates = Dates { start_from: date("2027-01-09"), finish_by: date(by) }
  start = first_clear_start(otter_run(), Length(job), dates, date("2027-01-09"))
  expect start.map(it => it.first_day()) == expected
}

test "the dates may be the same day, but not in the wrong order" {
  finish_by = date("2028-02-04")
  expect Dates { start_from: finish_by, finish_by }.are_in_order()
  expect not Dates { start_from: date(each("2028-02-05", "2028-03-01")), finish_by }.are_in_order()
}

// ## A plain model

// A week as the model finds it, by going through the days.
data Stretch { week: Week, first: Date, last: Date }

// The first is the week that today is in, from today on.
fn stretches_from(today: Date) -> List<Stretch> {
  var found = List<Stretch>()
  for day in today.through(date("{today.year + 12}-01-31")) {
    if found.last()?.week != week_of(day) {
      found.push(Stretch { week: week_of(day), first: day, last: day })
    }

    found[found.size - 1].last = day
  }

  found
}

// Returns the first day of each option, with the last day of each of its visits' weeks.
fn plain_options(
  statuses: [Status],
  job: Length,
  dates: Dates,
  today: Date,
) -> List<(Date, List<Date>)> {
  stretches = stretches_from(today)
  has_begun = week_of(today.plus_days(-1) else never) == week_of(today)
  var runs = List<(Int, Date, List<Date>, List<Week>)>()
  for i, first in stretches {
    if (i == 0 and has_begun) or first.first.year > today.year + 10 { continue }
    run = stretches[i..i + job]
    if first.first < dates.start_from { continue }
    if dates.finish_by is some(last) and run[job - 1].last > last { continue }
    weeks = run.map(it => it.week)
    due = stretches[..52].filter(it => weeks.has(it.week) and statuses[it.week] == :unchecked)
    if weeks.any(week => statuses[week] == :occupied) or due.is_empty() { continue }
    if due.all(it => it.last < first.first) {
      runs.push((due.size, first.first, due.map(it => it.last), weeks))
    }
  }

  var taken = List<Week>(), shown = List<(Date, List<Date>)>()
  for (_, first, due, weeks) in runs.sorted_by(run => (run.0, run.1)) {
    if shown.size < 3 and not weeks.any(week => taken.has(week)) {
      shown.push((first, due))
      taken.extend(weeks)
    }
  }

  shown
}

type Days = Int where 0 <= it <= 1_500

test "the options are those of a plain model" (
  is_mostly_empty: Bool,
  others: List<(Week, Status)>,
  job: Length,
  days: (Days, Days, Days?),
) {
  set_time_limit(120s)
  var statuses = List.filled(weeks_in_year, if is_mostly_empty { Status.empty } else { :unchecked })
  for (week, status) in others { statuses[week] = status }
  var calendar = calendar_from([])
  for week, bats in statuses { calendar.weeks[week] = Findings { birds: :empty, bats } }

  today = date("2027-01-01").plus_days(days.0) else never
  start_from = date("2027-01-01").plus_days(3 * days.1) else never
  dates = Dates {
    start_from,
    finish_by: days.2.map(count => start_from.plus_days(count) else never),
  }

  found = options(calendar, job, dates, today)
  expect found.map(
    option => (option.start.first_day(), option.visits.map(it => it.due.last_day(1)))
  ) == plain_options(statuses, job, dates, today)
}
