import ./calendar { Findings }
import ./surveys { otter_run }
import ./weeks { date }

// The plan is for weeks 39 to 43, from October 1. At Otter Run, 40 and 42 are unchecked.
fn repaint_on(today: Str, calendar: Calendar, year: time.Year = 2028) -> PlanState {
  plan_state(calendar, DatedWeek { year, week: 39 }, 5, date(today))
}

fn due_dates(state: PlanState) -> List<Text> { state.wanted().map(it => it.due.label(1)) }

fn surveyed() -> Calendar {
  var calendar = otter_run()
  for week in [40, 42] {
    calendar.weeks[week] = Findings { birds: :empty, bats: :empty }
  }

  calendar
}

test "a plan is late from the day after a visit's last chance, and still wants its other visits" {
  in_time = repaint_on("2027-10-14", otter_run())
  expect in_time is :surveying(_) and not in_time.is_flagged()
  expect due_dates(in_time) == ["Oct 8 – Oct 14, 2027", "Oct 22 – Oct 28, 2027"]

  late = repaint_on("2027-10-15", otter_run())
  expect late is :late([40], _) and late.is_flagged()
  expect due_dates(late) == ["Oct 22 – Oct 28, 2027"]
  expect repaint_on(each("2027-10-29", "2028-10-01"), otter_run()) == :late([40, 42], [])
}

test "a week that comes round again before the job can still be visited" {
  state = repaint_on("2027-10-15", otter_run(), year: 2029)
  expect state is :surveying(_)
  expect due_dates(state) == ["Oct 22 – Oct 28, 2027", "Oct 8 – Oct 14, 2028"]
}

test "a plan is ready through its first day, and then missed" {
  expect repaint_on(each("2027-01-09", "2028-10-01"), surveyed()) == :ready
  expect repaint_on(each("2028-10-02", "2060-01-01"), each(surveyed(), otter_run())) == :missed
  expect PlanState.missed.is_flagged() and not PlanState.ready.is_flagged()
}

test "a sighting blocks a plan, even a late one, until it's missed" {
  var calendar = otter_run()
  for week in [39, 43] { calendar.weeks[week].birds = :occupied }
  state = repaint_on(each("2027-01-09", "2027-10-15"), calendar)
  expect state == :blocked([39, 43]) and state.is_flagged() and state.wanted().is_empty()
  expect repaint_on("2028-10-02", calendar) == :missed
}
