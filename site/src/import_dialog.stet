// Brings in a bridge's past looks from a spreadsheet. Reports can't be deleted, so it shows what
// the file holds before anything is saved.
import time
import uploads
import widgets/dialog
import widgets/toasts
import ../../share/calendar { Observation }
import ../../share/new_look { NewLook }
import ../../src/bridges { Details }
import ../../src/looks { PastLooks }
import ./spreadsheet { Sheet, read_sheet }
import ./strip { YearByYear }
import ./today

type Chosen = nothing | unreadable(Text) | sheet(Sheet)

// Comparing numbers takes Unicode's tables, which a crew's phone needn't wait for.
pub lazy view ImportDialog(bridge_id: Text, bridge: Details, on.close) {
  var chosen = Chosen.nothing

  action open(files: List<File>) {
    restart if running

    file = files.first() else return
    @chosen = if files.size > 1 {
      :unreadable("Import one file at a time.")
    } else if await Files.read_text(file) is some(text) {
      read_chosen(text, bridge, today.date_now())
    } else {
      :unreadable("Save the sheet as CSV UTF-8, and choose it again.")
    }
  }

  fn save(take past: PastLooks) {
    count = past.size
    added = await Server.looks.add_past(bridge_id, past)
    toasts.show(
      "Added {added.with_noun("look", "looks")}. {count - added} already on record.",
      kind: :success,
    )
    await on.close()
  }

  <dialog.Dialog class="import" aria-label="Import past looks" on.close={on.close()}>
    <form on.submit={if @chosen is :sheet(sheet) { await save(copy sheet.looks) }}>
      <hgroup><h2>"Import past looks"</h2><p>{bridge.name}</p></hgroup>
      <uploads.DropZone class="empty" on.files={open(value)}>
        <span>"Drop a CSV file here, with a row for each look:"</span>
        <pre>"Date,Birds,Bats,Note\n2024-06-18,occupied,empty,Swallows"</pre>
        <uploads.FileButton accept=".csv" multiple={false} on.files={open(value)}>
          "Choose a file"
        </uploads.FileButton>
      </uploads.DropZone>
      match @chosen {
        :nothing => {}
        :unreadable(why) => <p class="alert danger" role="alert">{why}</p>
        :sheet(sheet) => {
          <Preview past={sheet.looks}/>
          if not sheet.unread_columns.is_empty() {
            <p class="alert warning">
              "These columns won't be imported: {sheet.unread_columns.join(", ")}. Every row will count as a look under {bridge.name}."
            </p>
          }
        }
      }
      <footer>
        <button type="button" on.click={on.close()}>"Cancel"</button>
        <button class="primary" disabled={@chosen is not :sheet(_)}>"Import"</button>
      </footer>
    </form>
  </dialog.Dialog>
}

fn read_chosen(text: Str, bridge: Details, day: time.Date) -> Chosen {
  :sheet(read_sheet(text, bridge, day) catch problem { return :unreadable(problem.why) })
}

view Preview(past: List<NewLook>) {
  live observations = past.map(look => Observation { day: look.day, findings: look.findings() })
  live sightings = past.count(look => look.findings().has_sighting())

  <p role="status">
    "{past.size.with_noun("look", "looks")}, with birds or bats in {@sightings}. They'll be saved in your name, and can't be deleted."
  </p>
  <YearByYear looks={@observations} chosen={none}/>
}
