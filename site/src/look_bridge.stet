// The bridge of a look is the one that its field shows. One that has been typed over or cleared is
// off the look, and one that has left the list is said to have gone.
import drafts
import editing { Draft }
import widgets/combobox { Option, SelectField }
import ../../src/bridges { Details }
import ./bridge_labels { name_and_number }
import ./look_draft { bridge_label, draft_name }

// A bridge that has gone has no details, and so no label.
pub fn bridge_option(id: Str, details: Details?) -> Option {
  Option { value: id, label: details.map(it => name_and_number(it)) else "" }
}

// SelectField keeps its own words apart from the draft, so the action and the task here each bring
// one of them into line with the other.
pub view BridgeField(edit bridge_id: Draft<Text?>, saved: Option?) {
  var typed = ""
  var fresh_starts = 0
  live suggested = Server.bridges.suggest(@typed)
  live is_typed_over = not @typed.is_empty() and @typed != @bridge_id.text()

  // As it's drawn, SelectField puts back the bridge that's being typed over. The words take its
  // place, switched off, so that an unsent look quotes them and has no bridge.
  action search(words: Text) {
    restart if running

    @typed = words
    await next_draw()
    if not @is_typed_over { return }
    editing.enter(edit @bridge_id, "", shown: words)
    @bridge_id.switch(false)
  }

  // SelectField would keep its words after Discard or "Continue here" has replaced the draft.
  task drop_words {
    run while @is_typed_over and not search.running

    @typed = ""
    @fresh_starts += 1
  }

  <div class="picker">
    <label for="bridge">{bridge_label}</label>
    <SelectField
      id="bridge"
      key={@fresh_starts}
      value={edit @bridge_id}
      placeholder="Name, number, route or county"
      options={@suggested.map(found => found.map(it => bridge_option(it.id, it.details)))}
      saved={saved}
      not_an_option="Choose a bridge from the list."
      required
      on.search={search(value)}
    />
  </div>
}

// This goes inside the report form, which its Discard resets.
pub view GoneAlert(bridge_id: Text) {
  live found = Server.bridges.find(bridge_id)

  if @found is some(none) {
    <p class="alert warning" role="alert">
      <span>
        if drafts.exists(draft_name) {
          "This look's bridge has gone from the list. Choose another, or discard the look."
        } else {
          "That bridge isn't on the list."
        }
      </span>
      // Autosave only has a Discard for a look that has come back.
      if drafts.all.any(it => it.has_form and it.status == :editing) {
        <button type="button" on.click={form.reset()}>"Discard"</button>
      }
    </p>
  }
}
