// The form that a crew fills in, often on a phone under the bridge.
import calls
import drafts
import editing { Draft }
import form_state
import router
import widgets/combobox { Option, SelectField }
import widgets/toasts
import ../../share/calendar { Animal, Status }
import ../../share/new_look { LookDay, NewLook }
import ../../src/bridges { Details }
import ../../src/looks
import ./animals { AnimalIcon, animal_title }
import ./bridge_labels { name_and_number }
import ./field { Field }
import ./layout { Shell }
import ./today

view ReportAnywhere() at "/report" in Shell { <ReportForm initial={none}/> }

// An unsent look belongs to the address that it was begun at. So this screen keeps its address when
// its bridge is merged, and still has its form when its bridge is removed.
view ReportAtBridge(id: Text) at "/report/{id}" in Shell {
  live details = await Server.bridges.find(id)

  <ReportForm
    initial={Option { value: id, label: @details.map(it => name_and_number(it)) else "" }}
  />
}

fn bridge_option(id: Str, details: Details) -> Option {
  Option { value: id, label: name_and_number(details) }
}

// Entering the day that was suggested begins a look too, and only `is_day_entered` shows that.
data Entry { bridge_id: Text?, look: NewLook, is_day_entered: Bool = false }

view ReportForm(initial: Option?) {
  var suggested_day = today.date_now()

  // A crew may have no signal until the next day. A preset stops following today's date once they
  // begin, and comes back with the draft.
  var draft = Draft<Entry>.blank().preset((edit entry) => {
    entry.bridge_id.set(initial?.value)
    entry.look.day.set(LookDay.of(@suggested_day) else return)
  })

  // No timer runs while a device sleeps, and the page may hear nothing when it wakes.
  task follow_date {
    loop {
      await sleep(2s)
      @suggested_day = today.date_now()
    }
  }

  // The first entry may come as soon as the device wakes, before the suggestion has moved on.
  fn date_if_beginning() {
    if @draft.is_day_entered.value() == true or form_state.is_dirty("look") { return }
    day = today.date_now()
    if day != @suggested_day { @draft.look.day.set(LookDay.of(day) else return) }
  }

  fn send(entry: Entry) -> Text {
    bridge_id = entry.bridge_id else fail calls.invalid("Choose a bridge from the list.")
    await Server.looks.report(bridge_id, entry.look)
    bridge_id
  }

  <title>"Report a look"</title>
  <div class="short-form stack">
    <hgroup>
      <h1>"Report a look"</h1>
      <p>"Report an empty bridge too. Those looks are what open a window for work."</p>
    </hgroup>
    <form
      id="look"
      edits={edit @draft}
      key={1}
      on.input={date_if_beginning()}
      on.change={date_if_beginning()}
      on.submit={
        bridge_id = await send(form)
        form.reset()
        toasts.show("Your look is on the calendar.", kind: :success)
        router.push("/bridges/{bridge_id}")
      }
    >
      if @draft.bridge_id.value() is some(chosen_id) {
        <GoneAlert bridge_id={chosen_id}>
          // Autosave only has a Discard for a look that has come back.
          if drafts.all.any(it => it.has_form and it.status == :editing) {
            <button type="button" on.click={form.reset()}>"Discard"</button>
          }
        </GoneAlert>
      }
      <drafts.Autosave name="report"/>
      <BridgeField bridge_id={edit @draft.bridge_id} saved={initial}/>
      <Field
        label="Day of the look"
        type="date"
        value={edit @draft.look.day}
        required
        on.input={@draft.is_day_entered.set(true)}
      />
      <AnimalChoice animal={:birds} finding={edit @draft.look.birds}/>
      <AnimalChoice animal={:bats} finding={edit @draft.look.bats}/>
      <label>
        "Note (optional)"
        <textarea
          value={edit @draft.look.note}
          placeholder="Species, how many, which span or joint"
        ></textarea>
      </label>
      <button class="primary">"Send report"</button>
    </form>
  </div>
}

view GoneAlert(bridge_id: Text, children: view()) {
  live found = Server.bridges.find(bridge_id)

  if @found is some(none) {
    <p class="alert warning" role="alert">
      <span>
        if drafts.exists("report") {
          "This look's bridge has gone from the list. Choose another, or discard the look."
        } else {
          "That bridge isn't on the list."
        }
      </span>
      children()
    </p>
  }
}

// The draft has just the bridge that this shows, so an unsent look never comes back with another.
view BridgeField(edit bridge_id: Draft<Text?>, saved: Option?) {
  var typed = ""
  var fresh_starts = 0
  live suggested = Server.bridges.suggest(@typed)
  live is_typed_over = not @typed.is_empty() and @typed != @bridge_id.text()

  // As it's drawn, SelectField puts back the bridge that's being typed over. The words take its
  // place, switched off, so that an unsent look quotes them and has no bridge.
  action search(words: Text) {
    restart if running

    @typed = words
    await next_draw()
    if not @is_typed_over { return }
    editing.enter(edit @bridge_id, "", shown: words)
    @bridge_id.switch(false)
  }

  // SelectField would keep its words after Discard or "Continue here" has replaced the draft.
  task drop_words {
    run while @is_typed_over and not search.running

    @typed = ""
    @fresh_starts += 1
  }

  <div class="picker">
    <label for="bridge">"Bridge"</label>
    <SelectField
      id="bridge"
      key={@fresh_starts}
      value={edit @bridge_id}
      placeholder="Name, number, route or county"
      options={@suggested.map(found => found.map(it => bridge_option(it.id, it.details)))}
      saved={saved}
      not_an_option="Choose a bridge from the list."
      required
      on.search={search(value)}
    />
  </div>
}

table hint(animal: Animal, status: Status) -> Str {
  :birds | :occupied  => "Active nests"
  :bats  | :occupied  => "Roosting bats"
  _      | :empty     => "Looked, found none"
  _      | :unchecked => "Couldn't tell"
}

view AnimalChoice(animal: Animal, edit finding: Draft<Status>) {
  <fieldset class="choices" name={animal.name}>
    <legend><AnimalIcon animal={animal}/>{animal_title(animal)}</legend>
    for status in Status.all.reversed() {
      <label class="is-{status.name}">
        <input
          type="radio"
          name={animal.name}
          checked={edit @finding}
          value={status.name}
          aria-label="{animal_title(animal)} {status.name}"
          required
        />
        <strong>{status.label}</strong>
        <small>{hint(animal, status)}</small>
      </label>
    }
  </fieldset>
}
