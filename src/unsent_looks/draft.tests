// What a crew has entered stays on their device, and comes back.
import test_tabs
import server/scenarios { wait }
import ../helpers/clock { wait_until_late }
import ../helpers/office { mill_creek, moved_on, open_office }
import ../helpers/report_form {
  WayBack, continue_look, fail_to_send, fill_in, open_phone, pick, pier_bats, reminders,
}
import ../main { play }

with scenarios

// What an earlier release left on a device, for birds empty and the note "Pier 2" on March 1, 2027.
const earlier_draft: [u8] = embed "../../support/earlier_draft.json"

test "a look that an earlier release left unsent comes back" with test_tabs {
  play(() => {
    office = moved_on(open_office(), each("2027-03-01", "2027-04-01"))
    tab = office.ann.open_tab("/")
    draft = earlier_draft.utf8_lossy().replace("BRIDGE", office.bridge_id)
    tab.store(:unsent, "stet-draft/5691e5f1-3fa9-46df-aafe-5aabda6e3282", draft)
    tab.visit("/report/{office.bridge_id}")
    continue_look(tab)
    tab.click("Bats occupied")
    tab.click("Send report")
    expect office.saved_at(office.bridge_id) == ["2027-03-01 birds empty, bats occupied: Pier 2"]
  })
}

// What a later release left for `pier_bats`, begun at Report, with Mill Creek picked and
// February 20 entered.
const picked_draft: [u8] = embed "../../support/picked_draft.json"

test "a look that an earlier release left with a picked bridge and an entered day comes back"
    with test_tabs {
  play(() => {
    office = moved_on(open_office(), each("2027-03-01", "2027-04-01"))
    tab = office.ann.open_tab("/")
    draft = picked_draft.utf8_lossy().replace("BRIDGE", office.bridge_id)
    tab.store(:unsent, "stet-draft/18b6d6d3-d8f1-49ff-86a0-09f9274dab14", draft)
    tab.reload()
    expect reminders(tab) == ["For Mill Creek · B-1 Birds empty, Bats occupied"]
    tab.click("Open it")
    continue_look(tab)
    tab.click("Send report")
    expect office.saved_at(office.bridge_id) == ["2027-02-20 birds empty, bats occupied: Pier 2"]
  })
}

// What keeps a look from being sent, and how the crew then comes back to it.
data Mishap { send_fails: Bool, midnight_passes: Bool, way: WayBack }
type Mishaps = List<Mishap> where it.size <= 3

test "what a crew entered is saved, once, whatever happens before it can be sent" (
  picks_bridge: Bool,
  mishaps: Mishaps,
) with test_tabs {
  set_time_limit(120s)
  play(() => {
    office = open_office()
    wait_until_late()
    var phone = open_phone(office, picks_bridge)
    if picks_bridge { pick(phone.tab, mill_creek) }
    fill_in(phone.tab, pier_bats)
    for mishap in mishaps {
      if mishap.send_fails { fail_to_send(phone.tab) }
      if mishap.midnight_passes { wait(4m) }
      phone.leave_and_return(mishap.way)
      continue_look(phone.tab)
    }

    tab = phone.tab
    tab.click("Send report")
    expect office.saved_at(office.bridge_id) == ["2027-03-01 birds empty, bats occupied: Pier 2"]

    // None of it is left for the next look.
    tab.visit(phone.address)
    expect not tab.is_checked("Birds empty") and not tab.is_visible("Continue here")
  })
}
