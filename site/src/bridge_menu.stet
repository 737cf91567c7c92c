// The things that are seldom done to a bridge.
import browser
import calls
import icons { Icon }
import router
import widgets/dialog
import widgets/menus
import ../../src/account { Duty }
import ../../src/bridges { Details, ListedBridge }
import ../../src/looks { Report }
import ./bridge_forms { EditBridgeDialog }
import ./import_dialog { ImportDialog }
import ./merge_dialog { MergeDialog }
import ./spreadsheet { write_reports }

pub view BridgeMenu(id: Text, details: Details, reports: List<Report>, duties: List<Duty>) {
  live decision = calls.deciding_on(ListedBridge { id, details })
  var is_editing = false
  var is_importing = false
  var is_merging = false

  fn download() {
    Files.download(File([write_reports(reports)], "{details.number} reports.csv"))
  }

  action remove() {
    skip if running

    if await dialog.confirm("Remove {details.name}?", accept: "Remove", is_destructive: true) {
      await Server.bridges.remove(@decision.seen)
      router.replace("/")
    }
  }

  <menus.Menu class="icon" aria-label="More">
    view label() { <Icon name={icons.ellipsis}/> }
    <menus.MenuItem on.click={Window.print()}>"Print"</menus.MenuItem>
    <menus.MenuItem on.click={download()}>"Download the reports"</menus.MenuItem>
    if duties.has(:import_looks) {
      <menus.MenuItem on.click={@is_importing = true}>"Import past looks"</menus.MenuItem>
    }
    if duties.has(if reports.is_empty() { :keep_bridges } else { :edit_reported_bridges }) {
      <menus.MenuItem on.click={@is_editing = true}>"Edit details"</menus.MenuItem>
    }
    if duties.has(:merge_bridges) {
      <menus.MenuItem on.click={@is_merging = true}>"Merge a duplicate"</menus.MenuItem>
    }
    if duties.has(:keep_bridges) and reports.is_empty() {
      <menus.MenuItem on.click={remove()}>"Remove this bridge"</menus.MenuItem>
    }
  </menus.Menu>
  if @is_importing {
    <ImportDialog bridge_id={id} bridge={details} on.close={@is_importing = false}/>
  }
  if @is_merging {
    <MergeDialog kept_id={id} on.close={@is_merging = false}/>
  }
  if @is_editing {
    <EditBridgeDialog id={id} details={details} on.close={@is_editing = false}/>
  }
}
