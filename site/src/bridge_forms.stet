// The office's forms for a bridge's details.
import editing { Draft }
import router
import widgets/dialog
import ../../src/bridges { Details }
import ./field { Field }

pub view NewBridgeDialog(on.close) {
  var draft = Draft<Details>.blank()

  <dialog.Dialog aria-label="Add a bridge" on.close={on.close()}>
    <form
      edits={edit @draft}
      key={1}
      on.submit={
        id = await Server.bridges.add(form)
        form.reset()
        router.push("/bridges/{id}")
      }
    >
      <h2>"Add a bridge"</h2>
      <DetailFields details={edit @draft}/>
      <footer>
        <button type="button" on.click={on.close()}>"Cancel"</button>
        <button class="primary">"Add"</button>
      </footer>
    </form>
  </dialog.Dialog>
}

pub view EditBridgeDialog(id: Text, details: Details, on.close) {
  var draft = Draft.of(details)

  <dialog.Dialog aria-label="Edit the bridge" on.close={on.close()}>
    <form
      edits={edit @draft}
      key={id}
      on.submit={
        await Server.bridges.update(id, form)
        await on.close()
      }
    >
      <h2>"Edit the bridge"</h2>
      <DetailFields details={edit @draft}/>
      <footer>
        <button type="button" on.click={on.close()}>"Cancel"</button>
        <button class="primary">"Save"</button>
      </footer>
    </form>
  </dialog.Dialog>
}

view DetailFields(edit details: Draft<Details>) {
  <Field label="Name" value={edit @details.name} required autofocus/>
  <Field label="Structure number" value={edit @details.number} required/>
  <div class="pair">
    <Field label="Route" value={edit @details.route}/>
    <Field label="County" value={edit @details.county}/>
  </div>
}
