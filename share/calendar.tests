import ./weeks { date }

pub fn seen(day: Str, birds: Status, bats: Status) -> Observation {
  Observation { day: date(day), findings: Findings { birds, bats } }
}

expect fold([]).count(:unchecked) == 52

test "a week that was occupied in any year stays occupied, whatever the order of the reports" {
  sighting = seen("2019-05-07", :empty, :occupied)
  (earlier, later) = (seen("2018-05-08", :empty, :empty), seen("2026-05-13", :empty, :empty))
  for looks in [[sighting, earlier, later], [earlier, later, sighting]] {
    calendar = fold(looks)
    expect calendar.status(18) == :occupied and calendar.count(:unchecked) == 51
    expect calendar.weeks[18] == Findings { birds: :empty, bats: :occupied }
  }
}

test "a week is only empty once it's been checked for both, which may be in different years" {
  no_birds = seen("2025-01-02", :empty, :unchecked)
  no_bats = seen("2026-01-06", :unchecked, :empty)
  expect fold([no_birds, no_birds]).status(0) == :unchecked
  expect fold([no_bats]).status(0) == :unchecked
  expect fold([no_birds, no_bats]).status(0) == :empty
}

test "a window is as well backed as its least checked week, and a year counts once" {
  new_year = Span { first: 51, length: 2 }
  var looks =
    ["2024-12-25", "2025-12-25", "2025-01-01", "2025-01-02"].map(day => seen(day, :empty, :empty))
  looks.push(seen("2026-01-01", :empty, :unchecked))
  expect fewest_years_checked(looks, new_year) == 1
  looks.push(seen("2026-01-02", :unchecked, :empty))
  expect fewest_years_checked(looks, new_year) == 2
}
