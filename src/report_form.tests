// Helpers for the scenes about unsent looks.
import test_tabs { BrowserTab, role }
import ./bridges { add_bridge }
import ./looks { Office }
import ./options { office_with }

pub const mill_creek = "Mill Creek · B-1"
pub const otter_run = "Otter Run · B-2"

// It's January 9, 2027. The office's own bridge is Mill Creek, and the id is Otter Run's.
pub fn two_bridges() -> (Office, Text) {
  office = office_with("Mill Creek")
  otter_id = add_bridge(office.bea, "Otter Run", "B-2")
  (office, otter_id)
}

pub fn enter_bats(tab: BrowserTab) {
  tab.click("Birds empty")
  tab.click("Bats occupied")
  tab.type("Note (optional)", "Pier 2")
}

pub const bats_look = "2027-01-09 birds empty, bats occupied: Pier 2"

pub fn pick(tab: BrowserTab, label: Str) {
  tab.type("Bridge", label.first_bytes(4))
  tab.click(role(:option, label))
}
