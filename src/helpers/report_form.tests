// Filling in the report form.
import test_tabs { BrowserTab, role }

pub fn enter_bats(tab: BrowserTab) {
  tab.click("Birds empty")
  tab.click("Bats occupied")
  tab.type("Note (optional)", "Pier 2")
}

pub const bats_look = "2027-01-09 birds empty, bats occupied: Pier 2"

pub fn pick(tab: BrowserTab, label: Str) {
  tab.type("Bridge", label.first_bytes(4))
  tab.click(role(:option, label))
}

// A look from another day waits for this, so that it isn't mistaken for a blank form.
pub fn continue_look(tab: BrowserTab) {
  if tab.is_visible("Continue here") { tab.click("Continue here") }
}
