// The form that a crew fills in, often on a phone under the bridge.
import router
import widgets/combobox { Option, SearchableSelect }
import widgets/toasts
import ../../share/calendar { Animal, Status }
import ../../src/bridges { Details }
import ../../src/looks { NewLook }
import ./animals { AnimalIcon, animal_title }
import ./layout { Field, Shell }
import ./today

view ReportAnywhere() at "/report" in Shell { <ReportForm initial={none}/> }

view ReportAtBridge(id: Text) at "/report/{id}" in Shell {
  live details = await Server.bridges.details(id)

  <ReportForm initial={bridge_option(id, @details)}/>
}

fn bridge_option(id: Str, details: Details) -> Option {
  Option { value: id, label: "{details.name} · {details.number}" }
}

view ReportForm(initial: Option?) {
  var typed = ""
  live suggested = Server.bridges.suggest(@typed)

  fn send(bridge_id: Text, look: NewLook) -> Text {
    await Server.looks.report(bridge_id, look)
    bridge_id
  }

  <title>"Report a look"</title>
  <div class="short-form stack">
    <hgroup>
      <h1>"Report a look"</h1>
      <p>"Report an empty bridge too. Those looks are what open a window for work."</p>
    </hgroup>
    // allow(unchecked-edit): It adds a look, and only suggests the bridge and the day.
    <form
      on.submit={
        bridge_id = await send(form)
        form.reset()
        toasts.show("Your look is on the calendar.", kind: :success)
        router.push("/bridges/{bridge_id}")
      }
    >
      <div class="picker">
        <label for="bridge">"Bridge"</label>
        <SearchableSelect
          id="bridge"
          name="bridge_id"
          placeholder="Name, number, route or county"
          options={@suggested.map(found => found.map(it => bridge_option(it.id, it.details)))}
          initial={initial}
          not_an_option="Choose a bridge from the list."
          required
          on.search={@typed = value}
        />
      </div>
      <Field label="Day of the look" name="day" type="date" value={today.today} required/>
      <AnimalChoice animal={:birds}/>
      <AnimalChoice animal={:bats}/>
      <label>
        "Note (optional)"
        <textarea name="note" placeholder="Species, how many, which span or joint"></textarea>
      </label>
      <button class="primary">"Send report"</button>
    </form>
  </div>
}

table hint(animal: Animal, status: Status) -> Str {
  :birds | :occupied  => "Active nests"
  :bats  | :occupied  => "Roosting bats"
  _      | :empty     => "Looked, found none"
  _      | :unchecked => "Couldn't tell"
}

view AnimalChoice(animal: Animal) {
  <fieldset class="choices" name={animal.name}>
    <legend><AnimalIcon animal={animal}/>{animal_title(animal)}</legend>
    for status in Status.all.reversed() {
      <label class="is-{status.name}">
        <input
          type="radio"
          name={animal.name}
          value={status.name}
          aria-label="{animal_title(animal)} {status.name}"
          required
        />
        <strong>{status.label}</strong>
        <small>{hint(animal, status)}</small>
      </label>
    }
  </fieldset>
}
