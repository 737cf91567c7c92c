// The imports that have added looks to a bridge, which the biologist can undo.
import calls
import locale
import widgets/dialog
import ../../src/imports { ListedImport }

pub view ImportList(bridge_id: Text, imports: List<ListedImport>, may_undo: Bool) {
  <ol class="list imports">
    for listed in imports {
      <ImportRow bridge_id={bridge_id} listed={listed} may_undo={may_undo}/>
    }
  </ol>
}

view ImportRow(bridge_id: Text, listed: ListedImport, may_undo: Bool) {
  var is_undoing = false

  <li>
    <div>{summary(listed)}<small>{locale.date_time(listed.at)}</small></div>
    if listed.remainder.empties == 0 and listed.remainder.sightings == 0 {
      <span class="badge">"No longer counts"</span>
    } else if may_undo {
      <button
        class="ghost small"
        aria-label="Undo the import of {locale.date_time(listed.at)}"
        on.click={@is_undoing = true}
      >
        "Undo"
      </button>
    }
    if @is_undoing {
      <UndoDialog bridge_id={bridge_id} listed={listed} on.close={@is_undoing = false}/>
    }
  </li>
}

fn summary(listed: ListedImport) -> Text {
  "{listed.importer} imported {listed.look_count.with_noun("look", "looks")}"
}

view UndoDialog(bridge_id: Text, listed: ListedImport, on.close) {
  live left = listed.remainder
  live decision = calls.deciding_on(@left)

  <dialog.Dialog class="review" aria-label="Undo an import" on.close={on.close()}>
    <form
      key={listed.id}
      on.submit={
        await Server.imports.undo(bridge_id, listed.id, @decision.seen, form)
        form.reset()
        await on.close()
      }
    >
      <hgroup>
        <h2>"Undo an import"</h2><p>"{summary(listed)} on {locale.date_time(listed.at)}"</p>
      </hgroup>
      <p>"This withdraws {@left.empties.with_noun("finding", "findings")} of “empty”."</p>
      <label hidden={@left.sightings == 0}>
        // A tick that was stored could come back after a reload.
        <input type="checkbox" name="dismisses_sightings" data-never-store=""/>
        "Also dismiss its {@left.sightings.with_noun("sighting", "sightings")}"
      </label>
      <div><label>"Why?" <textarea name="reason" required></textarea></label></div>
      <small class="muted">"Each look that changes stays on record, and can be restored."</small>
      <footer>
        <button type="button" on.click={on.close()}>"Cancel"</button>
        <button class="danger">"Undo the import"</button>
      </footer>
    </form>
  </dialog.Dialog>
}
