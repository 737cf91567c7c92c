// The things that are seldom done to a bridge.
import calls
import icons { Icon }
import router
import widgets/dialog
import widgets/menus
import ../../src/account { Duty }
import ../../src/bridges { Details, ListedBridge }
import ../../src/looks { Report }
import ./bridge_forms { EditBridgeDialog }

pub view BridgeMenu(id: Text, details: Details, reports: List<Report>, duties: List<Duty>) {
  live decision = calls.deciding_on(ListedBridge { id, details })
  var is_editing = false

  action remove() {
    skip if running

    if await dialog.confirm("Remove {details.name}?", accept: "Remove", is_destructive: true) {
      await Server.bridges.remove(@decision.seen)
      router.replace("/")
    }
  }

  <menus.Menu class="icon" aria-label="More">
    view label() { <Icon name={icons.ellipsis}/> }
    <menus.MenuItem on.click={Window.print()}>"Print"</menus.MenuItem>
    if duties.has(:keep_bridges) {
      <menus.MenuItem on.click={@is_editing = true}>"Edit details"</menus.MenuItem>
      if reports.is_empty() {
        <menus.MenuItem on.click={remove()}>"Remove this bridge"</menus.MenuItem>
      }
    }
  </menus.Menu>
  if @is_editing {
    <EditBridgeDialog id={id} details={details} on.close={@is_editing = false}/>
  }
}
