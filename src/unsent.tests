// Looks that are on a crew's device, and haven't been sent.
import test_tabs { BrowserTab, role }
import server/scenarios
import ./bridges { add_bridge }
import ./looks { Office, open_office }
import ./main { play }
import ./options { office_with }
import ./plans { moved_on }

with scenarios

// A look from another day waits for this, so that it isn't mistaken for a blank form.
pub fn continue_look(tab: BrowserTab) {
  if tab.is_visible("Continue here") { tab.click("Continue here") }
}

fn Office.saved_at(self, bridge_id: Str) -> List<Text> {
  @bea.send(Server.looks.at_bridge(bridge_id))
    .map(it => "{it.day} birds {it.found.birds.name}, bats {it.found.bats.name}: {it.note}")
}

// What an earlier release left on a device, for birds empty and the note "Pier 2" on March 1, 2027.
const earlier_draft: [u8] = embed "../support/earlier_draft.json"

test "a look that an earlier release left unsent comes back" with test_tabs {
  play(() => {
    office = moved_on(open_office(), each("2027-03-01", "2027-04-01"))
    tab = office.ann.open_tab("/")
    draft = earlier_draft.utf8_lossy().replace("BRIDGE", office.bridge_id)
    tab.store(:unsent, "stet-draft/5691e5f1-3fa9-46df-aafe-5aabda6e3282", draft)
    tab.visit("/report/{office.bridge_id}")
    continue_look(tab)
    tab.click("Bats occupied")
    tab.click("Send report")
    expect office.saved_at(office.bridge_id) == ["2027-03-01 birds empty, bats occupied: Pier 2"]
  })
}

// ## The look's bridge

const mill_creek = "Mill Creek · B-1"
const otter_run = "Otter Run · B-2"

// It's January 9, 2027. The office's own bridge is Mill Creek, and the id is Otter Run's.
fn two_bridges() -> (Office, Text) {
  office = office_with("Mill Creek")
  otter_id = add_bridge(office.bea, "Otter Run", "B-2")
  (office, otter_id)
}

fn Office.open_form(self) -> BrowserTab { @ann.open_tab("/report/{@bridge_id}") }

fn enter_bats(tab: BrowserTab) {
  tab.click("Birds empty")
  tab.click("Bats occupied")
  tab.type("Note (optional)", "Pier 2")
}

const bats_look = "2027-01-09 birds empty, bats occupied: Pier 2"

fn pick(tab: BrowserTab, label: Str) {
  tab.type("Bridge", label.first_bytes(4))
  tab.click(role(:option, label))
}

test "a look whose bridge was typed over with no signal comes back with none" with test_tabs {
  play(() => {
    (office, otter_id) = two_bridges()
    for n in 100..140 { _ = add_bridge(office.bea, "Alder Fork", "A-{n}") }
    var tab = office.open_form()
    tab.set_network(:offline)
    tab.type("Bridge", "Otter Run")
    enter_bats(tab)
    tab.set_network(:ok)
    if each(true, false) {
      tab.reload()
    } else {
      tab.close()
      tab = office.open_form()
    }

    expect tab.value("Bridge") == "" and tab.value("Note (optional)") == "Pier 2"
    expect tab.is_checked("Birds empty") and tab.is_checked("Bats occupied")
    tab.click("Send report")
    expect tab.address() == "/report/{office.bridge_id}"
    pick(tab, otter_run)
    tab.click("Send report")
    expect office.saved_at(otter_id) == [bats_look] and office.reports().is_empty()
  })
}
