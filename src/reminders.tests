// Reminding a crew of the looks that they haven't sent.
import test_tabs { BrowserTab, css, in_row }
import server/scenarios
import ./account { sign_in_by_form }
import ./looks { Office, continue_look }
import ./main { play }
import ./plans { moved_on }
import ./report_form { bats_look, enter_bats, otter_run, pick, two_bridges }

with scenarios

fn reminders(tab: BrowserTab) -> List<Text> { tab.texts(css(".unsent-looks li > span")) }

fn change_account(tab: BrowserTab, name: Str) {
  tab.click("Your account")
  tab.click("Sign out")
  expect not tab.is_visible(css(".unsent-looks"))
  sign_in_by_form(tab, name, "a-password")
}

const how_long = "This device keeps a look for about six months (182 days) after its last change, and then erases it. Nothing sends it by itself."

test "a crew is told of each unsent look until it's discarded or sent" with test_tabs {
  play(() => {
    (office, otter_id) = two_bridges()
    var tab = office.open_form()
    tab.click("Bats occupied")
    tab.click("Report")
    pick(tab, otter_run)
    tab.click("Birds empty")
    tab.click("Bats empty")
    tab.close()

    (mill, otter) =
      ("Begun at Mill Creek · B-1 Bats occupied", "For Otter Run · B-2 Birds empty, Bats empty")
    tab = office.ann.open_tab("/")
    for path in [
      "/",
      "/visits",
      "/jobs",
      "/sightings",
      "/bridges/{office.bridge_id}",
      "/bridges/{otter_id}",
    ] {
      tab.visit(path)
      expect reminders(tab).sorted() == [mill, otter]
      expect tab.is_visible("You have 2 unsent looks.") and tab.is_visible(how_long)
    }

    change_account(tab, "bea")
    expect tab.is_visible("Add a bridge") and not tab.is_visible(css(".unsent-looks"))
    change_account(tab, "ann")
    tab.click(in_row("For Otter Run · B-2", "Open it"))
    expect tab.value("Bridge") == otter_run and reminders(tab) == [mill]
    tab.click("Discard")
    tab.click("Jobs")
    expect reminders(tab) == [mill] and tab.is_visible("You have 1 unsent look.")

    tab.click("Open it")
    expect reminders(tab).is_empty()
    tab.click("Birds empty")
    tab.click("Send report")
    expect office.saved_at(office.bridge_id) == ["2027-01-09 birds empty, bats occupied: "]
    expect office.saved_at(otter_id).is_empty() and not tab.is_visible(css(".unsent-looks"))

    // Opening a form isn't a look.
    tab.click("Report a look")
    tab.click("Bridge")
    tab.click("Report")
    tab.click("Jobs")
    expect not tab.is_visible(css(".unsent-looks"))
  })
}

test "a look is sent from its reminder months later, once, with its own day" with test_tabs {
  play(() => {
    (office, _) = two_bridges()
    first = office.open_form()
    enter_bats(first)
    first.close()

    // July 9 is the 182nd day.
    later = moved_on(office, each("2027-05-09", "2027-07-09"))
    tab = later.ann.open_tab("/")
    expect later.reports().is_empty()
    tab.click("Open it")
    continue_look(tab)
    tab.click("Send report")
    expect later.saved_at(later.bridge_id) == [bats_look]
    expect not tab.is_visible(css(".unsent-looks"))
  })
}
