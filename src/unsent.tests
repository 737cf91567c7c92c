// Looks that are on a crew's device, and haven't been sent.
import test_tabs { BrowserTab }
import server/scenarios
import ./looks { Office, open_office }
import ./main { play }
import ./plans { moved_on }

with scenarios

// A look from another day waits for this, so that it isn't mistaken for a blank form.
pub fn continue_look(tab: BrowserTab) {
  if tab.is_visible("Continue here") { tab.click("Continue here") }
}

fn Office.saved_at(self, bridge_id: Str) -> List<Text> {
  @bea.send(Server.looks.at_bridge(bridge_id))
    .map(it => "{it.day} birds {it.found.birds.name}, bats {it.found.bats.name}: {it.note}")
}

// What an earlier release left on a device, for birds empty and the note "Pier 2" on March 1, 2027.
const earlier_draft: [u8] = embed "../support/earlier_draft.json"

test "a look that an earlier release left unsent comes back" with test_tabs {
  play(() => {
    office = moved_on(open_office(), each("2027-03-01", "2027-04-01"))
    tab = office.ann.open_tab("/")
    draft = earlier_draft.utf8_lossy().replace("BRIDGE", office.bridge_id)
    tab.store(:unsent, "stet-draft/5691e5f1-3fa9-46df-aafe-5aabda6e3282", draft)
    tab.visit("/report/{office.bridge_id}")
    continue_look(tab)
    tab.click("Bats occupied")
    tab.click("Send report")
    expect office.saved_at(office.bridge_id) == ["2027-03-01 birds empty, bats occupied: Pier 2"]
  })
}
