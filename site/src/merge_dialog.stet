// Merges a duplicate into this bridge. That can't be undone, so it first shows what would change.
import calls
import widgets/combobox { Combobox }
import widgets/dialog
import widgets/toasts
import ../../share/weeks { week_label }
import ../../src/bridges
import ../../src/merges { Preview }
import ./animals { StatusLabel }
import ./bridge_labels { name_and_number }

pub view MergeDialog(kept_id: Text, on.close) {
  var typed = ""
  var duplicate_id: Text? = none
  live suggested = Server.bridges.suggest(@typed)
  live others = (@suggested else []).filter(it => it.id != kept_id)

  <dialog.Dialog class="merge" aria-label="Merge a duplicate" on.close={on.close()}>
    <div class="stack">
      <hgroup>
        <h2>"Merge a duplicate"</h2><p>"For a second entry that's really this same bridge."</p>
      </hgroup>
      <div class="picker">
        <label for="duplicate">"Duplicate"</label>
        <Combobox
          id="duplicate"
          placeholder="Name, number, route or county"
          text={@typed}
          options={@others}
          autofocus
          on.input={(@typed, @duplicate_id) = (value, none)}
          on.pick={(@typed, @duplicate_id) = (name_and_number(value.details), copy value.id)}
        >
          view row(bridge) { {name_and_number(bridge.details)} }
        </Combobox>
      </div>
      if @duplicate_id is some(id) {
        <Chosen key={id} kept_id={kept_id} duplicate_id={id} on.close={on.close()}/>
      } else {
        <form><footer><button type="button" on.click={on.close()}>"Cancel"</button></footer></form>
      }
    </div>
  </dialog.Dialog>
}

view Chosen(kept_id: Text, duplicate_id: Text, on.close) {
  live preview = Server.merges.preview(kept_id, duplicate_id)

  if @preview.failure is some(error) {
    <p class="alert danger" role="alert">{error.message}</p>
  } else if @preview is some(preview) {
    <MergeForm preview={preview} on.close={on.close()}/>
  }
}

view MergeForm(preview: Preview, on.close) {
  live decision = calls.deciding_on(preview)

  <form
    key={preview.duplicate.id}
    on.submit={
      await Server.merges.merge(@decision.seen, form)
      form.reset()
      toasts.show("The two are now one bridge.", kind: :success)
      await on.close()
    }
  >
    <dl class="pair">
      <div><dt>"Kept"</dt><dd>{name_and_number(preview.kept.details)}</dd></div>
      <div><dt>"Leaves the list"</dt><dd>{name_and_number(preview.duplicate.details)}</dd></div>
    </dl>
    if preview.changes.is_empty() {
      <p>"None of the kept bridge's weeks would change."</p>
    } else {
      <p>"{preview.changes.size} of the kept bridge's weeks would change:"</p>
      <ul class="list week-changes">
        for change in preview.changes {
          <li>
            <div>{week_label(change.week)}</div>
            <span><StatusLabel status={change.was}/>" → "<StatusLabel status={change.now}/></span>
          </li>
        }
      </ul>
    }
    <div><label>"Why?" <textarea name="reason" required></textarea></label></div>
    <p class="alert warning">
      "The duplicate's reports, visits, jobs and plans will belong to the kept bridge. This can't be undone."
    </p>
    <footer>
      <button type="button" on.click={on.close()}>"Cancel"</button>
      <button class="danger">"Merge"</button>
    </footer>
  </form>
}
