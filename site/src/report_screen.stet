// The form that a crew fills in, often on a phone under the bridge. look_day.stet has the rule for
// a look's day, and look_bridge.stet the one for its bridge. Read look_draft.stet before changing
// an address or a label here, since unsent looks and their reminder depend on those.
import calls
import drafts
import editing { Draft }
import router
import widgets/combobox { Option }
import widgets/toasts
import ../../share/calendar { Animal, Status }
import ../../src/bridges
import ../../src/looks
import ./animals { AnimalIcon, animal_title }
import ./layout { Shell }
import ./look_bridge { BridgeField, GoneAlert, bridge_option }
import ./look_day { DayField, settle_day, suggest_day }
import ./look_draft { Entry, draft_name, finding_label }
import ./today

view ReportAnywhere() at "/report" in Shell { <ReportForm initial={none}/> }

// An unsent look belongs to the address that it was begun at. So this screen keeps its address when
// its bridge is merged, and still has its form when its bridge is removed.
view ReportAtBridge(id: Text) at "/report/{id}" in Shell {
  live details = await Server.bridges.find(id)

  <ReportForm initial={bridge_option(id, @details)}/>
}

view ReportForm(initial: Option?) {
  var suggested_day = today.date_now()
  var draft = Draft<Entry>.blank().preset((edit entry) => {
    entry.bridge_id.set(initial?.value)
    suggest_day(edit entry, @suggested_day)
  })

  fn on_entry() { settle_day(edit @draft, @suggested_day, form_id: "look") }

  fn send(entry: Entry) -> Text {
    bridge_id = entry.bridge_id else fail calls.invalid("Choose a bridge from the list.")
    await Server.looks.report(bridge_id, entry.look)
    bridge_id
  }

  <title>"Report a look"</title>
  <div class="short-form stack">
    <hgroup>
      <h1>"Report a look"</h1>
      <p>"Report an empty bridge too. Those looks are what open a window for work."</p>
    </hgroup>
    <form
      id="look"
      edits={edit @draft}
      key={1}
      on.input={on_entry()}
      on.change={on_entry()}
      on.submit={
        bridge_id = await send(form)
        form.reset()
        toasts.show("Your look is on the calendar.", kind: :success)
        router.push("/bridges/{bridge_id}")
      }
    >
      if @draft.bridge_id.value() is some(chosen_id) { <GoneAlert bridge_id={chosen_id}/> }
      <drafts.Autosave name={draft_name}/>
      <BridgeField bridge_id={edit @draft.bridge_id} saved={initial}/>
      <DayField entry={edit @draft} suggested={edit @suggested_day}/>
      <AnimalChoice animal={:birds} finding={edit @draft.look.birds}/>
      <AnimalChoice animal={:bats} finding={edit @draft.look.bats}/>
      <label>
        "Note (optional)"
        <textarea
          value={edit @draft.look.note}
          placeholder="Species, how many, which span or joint"
        ></textarea>
      </label>
      <button class="primary">"Send report"</button>
    </form>
  </div>
}

table hint(animal: Animal, status: Status) -> Str {
  :birds | :occupied  => "Active nests"
  :bats  | :occupied  => "Roosting bats"
  _      | :empty     => "Looked, found none"
  _      | :unchecked => "Couldn't tell"
}

view AnimalChoice(animal: Animal, edit finding: Draft<Status>) {
  <fieldset class="choices" name={animal.name}>
    <legend><AnimalIcon animal={animal}/>{finding_label(animal)}</legend>
    for status in Status.all.reversed() {
      <label class="is-{status.name}">
        <input
          type="radio"
          name={animal.name}
          checked={edit @finding}
          value={status.name}
          aria-label="{animal_title(animal)} {status.name}"
          required
        />
        <strong>{status.label}</strong>
        <small>{hint(animal, status)}</small>
      </label>
    }
  </fieldset>
}
