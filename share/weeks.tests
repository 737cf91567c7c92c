pub fn date(text: Str) -> Date { Date.parse(text) else panic("{text} isn't a date") }

expect week_of(date("2026-01-01")) == 0 and week_of(date("2026-01-07")) == 0
expect week_of(date("2026-01-08")) == 1
expect week_of(date("2026-12-23")) == 50 and week_of(date("2026-12-24")) == 51
expect week_of(date("2026-12-31")) == 51 and week_of(date("2024-12-31")) == 51

test "a leap day doesn't move the days after it into another week" {
  expect week_of(date("2024-02-29")) == 8
  expect week_of(date(each("2024-03-04", "2025-03-04"))) == 8
  expect week_of(date(each("2024-03-05", "2025-03-05"))) == 9
}

test "each day of the year is between the first and last days of its own week, and no other" {
  year = each(2024, 2027, 2100)
  for day in date("{year}-01-01").through(date("{year}-12-31")) {
    for week in 0..weeks_in_year {
      expect (first_day(week, year) <= day <= last_day(week, year)) == (week == week_of(day))
    }
  }
}

test "a span runs across the new year" {
  winter = Span { first: 50, length: 4 }
  expect winter.label() == "Dec 17 – Jan 14"
  expect winter.has(each(50, 51, 0, 1))
  expect not winter.has(each(49, 2))
}

test "a week that has passed comes round next year, and one that's under way is still this year's" {
  expect next_time(8, date("2027-03-04")).label(1) == "Feb 26 – Mar 4, 2027"
  expect next_time(8, date("2027-03-05")).label(1) == "Feb 26 – Mar 4, 2028"
  expect next_time(51, date("2027-12-31")).label(2) == "Dec 24, 2027 – Jan 7, 2028"
}

test "a job's last day is a day later for each February 29 or December 31 that it takes in" {
  expect DatedWeek { year: 2028, week: 8 }.last_day(1) == date("2028-03-04")
  expect DatedWeek { year: 2027, week: 51 }.last_day(1) == date("2027-12-31")
  expect DatedWeek { year: 2027, week: 51 }.last_day(52) == date("2028-12-23")
}
