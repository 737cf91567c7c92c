// The latest sightings at every bridge, for the biologist to look over.
import icons { Icon }
import locale
import ../../share/calendar { Animal }
import ../../src/looks { Sighting }
import ./animals { AnimalIcon, animal_title }
import ./layout { Shell }
import ./review_dialog { ReviewButton, ReviewDialog }

view SightingsScreen(before: Text = "") at "/sightings" in Shell {
  live page = await Server.looks.sightings(before)

  <title>"Sightings"</title>
  <hgroup>
    <h1>"Sightings"</h1>
    <p>
      "The latest to be reported. Each closes its week in every year, unless the biologist dismisses it."
    </p>
  </hgroup>
  if @page.sightings.is_empty() {
    <p class="empty"><Icon name={icons.bird}/>"Nobody has reported birds or bats yet."</p>
  }
  <ul class="list">
    for sighting in @page.sightings key sighting.report.id { <SightingRow sighting={sighting}/> }
  </ul>
  <div class="row">
    if not before.is_empty() { <a href="/sightings">"Latest sightings"</a> }
    if @page.next is some(next) {
      <a class="end" href="/sightings?before={next}">"Earlier sightings"</a>
    }
  </div>
}

view SightingRow(sighting: Sighting) {
  live report = sighting.report
  var is_reviewing = false

  <li class="sighting">
    <div>
      <a href="/bridges/{sighting.bridge_id}">{sighting.bridge_name}</a>
      <small>"{locale.date(@report.day)} · {@report.reporter}"</small>
      if not @report.note.is_blank() { <p>{@report.note}</p> }
    </div>
    for animal in Animal.all if @report.found.of(animal) == :occupied {
      stands = @report.counted.of(animal) == :occupied
      <span class="badge" class.danger={stands}>
        <AnimalIcon animal={animal}/>
        {animal_title(animal)}
        if not stands { " dismissed" }
      </span>
    }
    <ReviewButton report={@report} on.click={@is_reviewing = true}/>
    if @is_reviewing {
      <ReviewDialog report={@report} on.close={@is_reviewing = false}/>
    }
  </li>
}
