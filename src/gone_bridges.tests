// An unsent look whose bridge has left the list.
import calls { Seen }
import test_tabs { BrowserTab, css }
import server/scenarios { wait }
import ./account { signed_in }
import ./bridges { ListedBridge }
import ./looks { continue_look, rings }
import ./main { play }
import ./merges { merge_into }
import ./report_form { otter_run, pick, two_bridges }

with scenarios

const has_gone = "This look's bridge has gone from the list. Choose another, or discard the look."
const colony_look = "2027-01-05 birds empty, bats occupied: Pier 2 colony"

fn enter_colony(tab: BrowserTab) {
  tab.type("Day of the look", "2027-01-05")
  tab.click("Birds empty")
  tab.click("Bats occupied")
  tab.type("Note (optional)", "Pier 2 colony")
}

fn shows_colony(tab: BrowserTab) -> Bool {
  tab.value("Day of the look") == "2027-01-05"
    and tab.is_checked("Birds empty")
    and tab.is_checked("Bats occupied")
    and tab.value("Note (optional)") == "Pier 2 colony"
}

fn fail_to_send(tab: BrowserTab) {
  tab.set_network(:offline)
  tab.click("Send report")
  wait(40s)
  tab.set_network(:ok)
}

fn remove_bridge(id: Str) {
  admin = signed_in("admin")
  listed = ListedBridge { id, details: admin.send(Server.bridges.details(id)) }
  admin.send(Server.bridges.remove(Seen.of(listed)))
}

test "an unsent look can be sent to another bridge once its own is removed" with test_tabs {
  play(() => {
    (office, otter_id) = two_bridges()
    var tab = office.open_form()
    enter_colony(tab)
    fail_to_send(tab)
    tab.close()
    remove_bridge(office.bridge_id)
    if each(false, true) {
      tab = office.ann.open_tab("/")
      expect tab.is_visible("Begun at a bridge that has gone from the list")
      tab.click("Open it")
    } else {
      tab = office.open_form()
    }

    expect tab.is_visible(has_gone) and shows_colony(tab) and tab.value("Bridge") == ""
    pick(tab, otter_run)
    expect not tab.is_visible(has_gone)
    tab.click("Send report")
    expect office.saved_at(otter_id) == [colony_look]
    expect rings(tab, 0)[0] == "occupied" and not tab.is_visible(css(".unsent-looks"))
  })
}

test "an unsent look's reminder leads to the kept bridge after a merge" with test_tabs {
  play(() => {
    (office, otter_id) = two_bridges()
    var tab = office.open_form()
    enter_colony(tab)
    fail_to_send(tab)
    tab.close()
    merge_into(office.bea, office.bridge_id, otter_id)
    tab = office.ann.open_tab("/")
    expect tab.is_visible("Begun at {otter_run}")
    tab.click("Open it")
    expect not tab.is_visible(has_gone) and tab.value("Bridge") == otter_run
    tab.click("Send report")
    expect office.saved_at(otter_id) == [colony_look]
  })
}
