// The latest sightings at every bridge, for the biologist to look over.
import icons { Icon }
import locale
import router
import ../../share/calendar { Animal }
import ../../src/looks { Sighting }
import ./animals { AnimalIcon, animal_title }
import ./layout { Shell }
import ./review_dialog { ReviewButton, ReviewDialog }

view SightingsScreen(before: Text = "", hides_imports: Bool = false) at "/sightings" in Shell {
  live page = await Server.looks.sightings(before, hides_imports)

  <title>"Sightings"</title>
  <hgroup>
    <h1>"Sightings"</h1>
    <p>
      "The latest to be reported. Each closes its week in every year, unless the biologist dismisses it."
    </p>
  </hgroup>
  <label>
    <input
      type="checkbox"
      checked={hides_imports}
      on.change={router.replace("/sightings?hides_imports={checked}")}
    />
    "Hide imported sightings"
  </label>
  if @page.sightings.is_empty() {
    <p class="empty">
      <Icon name={icons.bird}/>
      if hides_imports {
        "There are no sightings, apart from any that were imported."
      } else {
        "Nobody has reported birds or bats yet."
      }
    </p>
  }
  <ul class="list">
    for sighting in @page.sightings key sighting.report.id { <SightingRow sighting={sighting}/> }
  </ul>
  <div class="row">
    if not before.is_empty() {
      <a href="/sightings?hides_imports={hides_imports}">"Latest sightings"</a>
    }
    if @page.next is some(next) {
      <a class="end" href="/sightings?before={next}&hides_imports={hides_imports}">
        "Earlier sightings"
      </a>
    }
  </div>
}

view SightingRow(sighting: Sighting) {
  live report = sighting.report
  var is_reviewing = false

  <li class="sighting">
    <div>
      <a href="/bridges/{sighting.bridge_id}">{sighting.bridge_name}</a>
      <small>"{locale.date(@report.day)} · {@report.reporter}"</small>
      if not @report.note.is_blank() { <p>{@report.note}</p> }
    </div>
    for animal in Animal.all if @report.found.of(animal) == :occupied {
      stands = @report.counted.of(animal) == :occupied
      <span class="badge" class.danger={stands}>
        <AnimalIcon animal={animal}/>
        {animal_title(animal)}
        if not stands { " dismissed" }
      </span>
    }
    <ReviewButton report={@report} on.click={@is_reviewing = true}/>
    if @is_reviewing {
      <ReviewDialog report={@report} on.close={@is_reviewing = false}/>
    }
  </li>
}
