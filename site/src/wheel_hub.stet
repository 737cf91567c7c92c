// What's written in the middle of the wheel.
import ../../share/calendar { Animal, Calendar, Observation }
import ../../share/weeks { Week, week_label, week_of }
import ./animals { AnimalIcon, StatusLabel, animal_title }

pub view YearsInHub(looks: List<Observation>) {
  live years = looks.map(look => look.day.year)

  if @years.min() is some(first) and @years.max() is some(last) {
    <strong class="hub-title">
      if first == last { "{first}" } else { "{first}–{last}" }
    </strong>
    <span>{looks.size.with_noun("look", "looks")}</span>
    <span class="muted">"Pick a week"</span>
  } else {
    <strong class="hub-title">"No looks yet"</strong>
  }
}

pub view WeekInHub(week: Week, calendar: Calendar, looks: List<Observation>) {
  live count = looks.count(look => week_of(look.day) == week)

  <strong class="hub-title">{week_label(week)}</strong>
  for animal in Animal.all {
    <span class="hub-line">
      <AnimalIcon animal={animal}/>
      <span class="sr-only">{animal_title(animal)}</span>
      <StatusLabel status={calendar.weeks[week].of(animal)}/>
    </span>
  }
  if @count > 0 {
    <button class="link" on.click={Window.focus("reports")}>
      "See {@count.with_noun("report", "reports")}"
    </button>
  }
}
