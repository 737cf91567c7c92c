// A calendar unrolled into a line, for comparing bridges or years.
import ../../share/calendar { Calendar, Observation, fold }
import ../../share/weeks { Week, month_name, weeks_in_year }

pub view Strip(calendar: Calendar, chosen: Week? = none) {
  live summary = "Weeks: {calendar.count(:occupied)} occupied, {calendar.count(:empty)} empty, "
    + "{calendar.count(:unchecked)} unchecked"

  <div class="strip" role="img" aria-label={@summary}>
    for week in 0..weeks_in_year {
      <span class="is-{calendar.status(week).name}" class.chosen={chosen == week}></span>
    }
  </div>
}

pub view MonthScale() {
  <div class="scale" aria-hidden="true">
    for month in 1..=12 {
      <span>{month_name(month).first_bytes(1)}</span>
    }
  </div>
}

// Shows what each year adds to the wheel.
pub view YearByYear(looks: List<Observation>, chosen: Week?) {
  live years = Set.of(looks.map(look => look.day.year)).into_list().sorted().reversed()

  <div class="years">
    <span></span>
    <MonthScale/>
    for year in @years {
      <span>"{year}"</span>
      <Strip calendar={fold(looks.filter(look => look.day.year == year))} chosen={chosen}/>
    }
  </div>
}
