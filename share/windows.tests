import ./calendar { Findings, Status }
import ./weeks { date }

// Draws a year from January on, with _ for an empty week, ? for an unchecked one and X for an
// occupied one. `december` is drawn at the year's end, and the weeks in between are occupied.
fn year(january: Str, december: Str = "") -> Calendar {
  drawing = january + "X".repeat(weeks_in_year - january.size - december.size) + december
  calendar_of(drawing.bytes.map(status_for))
}

table status_for(sign: u8) -> Status {
  '_'  => :empty
  '?'  => :unchecked
  else => :occupied
}

fn calendar_of(statuses: [Status]) -> Calendar {
  var calendar = Calendar { weeks: [Findings {}; weeks_in_year] }
  for week, bats in statuses { calendar.weeks[week] = Findings { birds: :empty, bats } }
  calendar
}

fn span(first: Week, length: Length) -> Span { Span { first, length } }

test "a window has to be as long as the job, and an unchecked week breaks it" {
  calendar = year("X___?____X__")
  expect windows(calendar, 3) == [span(1, 3), span(5, 4)]
  expect windows(calendar, 4) == [span(5, 4)]
  expect windows(calendar, 5) == []
  expect longest_window(calendar) == span(5, 4)
}

expect windows(year("__", december: "___"), 5) == [span(49, 5)]
expect windows(year("_".repeat(52)), 52) == [span(0, 52)]
expect longest_window(year("?".repeat(52))) is none

test "a visit can join two windows, even across the new year" {
  found = openings(year("?___?X?", december: "__"), 5)
  expect found.map(it => (it.week, it.window)) == [(0, span(50, 6)), (4, span(1, 4))]
  expect found.map(it => it.gain(5)) == [:makes_job_fit, :still_short]
  expect found.map(it => it.gain(4)) == [:makes_job_fit, :makes_job_fit]
  expect found.map(it => it.gain(3)) == [:adds_room, :adds_room]
}

test "a visit that would fit the job comes before one that would open a longer window" {
  found = openings(year("_?X______?X__?_X___?___"), 4)
  expect found.map(it => (it.week, it.gain(4))) == [
    (19, :makes_job_fit),
    (13, :makes_job_fit),
    (9, :adds_room),
    (1, :still_short),
  ]
}

test "one visit doesn't bridge two unchecked weeks" {
  expect openings(year("___??__"), 6).map(it => it.window) == [span(0, 4), span(4, 3)]
}

test "the last unchecked week of the year opens all of it, and no more" {
  expect openings(year("_".repeat(20) + "?" + "_".repeat(31)), 52).map(it => it.window.length)
    == [52]
}

test "a week by itself is only worth a visit for a one-week job" {
  expect openings(year("X?"), 1).size == 1 and openings(year("X?"), 2).is_empty()
}

test "a job can start in a window that's under way, but not in a week that has begun" {
  starts = starts_in(span(0, 5), 2, date("2027-01-09")).map(start => "{start.first_day()}")
  expect starts[..3] == ["2027-01-15", "2027-01-22", "2028-01-01"]
  expect starts_in(span(0, 5), 2, date("2027-01-08"))[0].first_day() == date("2027-01-08")
  expect starts_in(span(0, 52), 52, date("2027-06-05")).size == 104
}

// Most weeks are empty, since random ones would seldom make a long window.
fn mostly_empty(others: [(Week, Status)]) -> List<Status> {
  var statuses = List.filled(weeks_in_year, Status.empty)
  for (week, status) in others { statuses[week] = status }
  statuses
}

test "a job fits from just the weeks that its windows say" (
  others: List<(Week, Status)>,
  job: Length,
) {
  statuses = mostly_empty(others)
  (two_years, found) = (statuses + statuses, windows(calendar_of(statuses), job))
  for start in 0..weeks_in_year {
    fits = two_years[start..start + job].all(status => status == :empty)
    expect fits == found.any(window => every i in 0..job { window.has((start + i) % 52) })
  }
}

test "a visit that finds the bridge empty opens the window that was promised" (
  others: List<(Week, Status)>,
  job: Length,
) {
  statuses = mostly_empty(others)
  for opening in openings(calendar_of(statuses), job) {
    var visited = copy statuses
    visited[opening.week] = :empty
    opened = windows(calendar_of(visited), 1).filter(window => window.has(opening.week))
    expect opened.map(window => window.length) == [opening.window.length]
    expect opening.longest_now < opening.window.length
  }
}
