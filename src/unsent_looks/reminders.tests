// Reminding a crew of the looks that they haven't sent.
import test_tabs { BrowserTab, css, in_row }
import server/scenarios { wait }
import ../../share/weeks { date }
import ../helpers/accounts { sign_in_by_form }
import ../helpers/clock { set_date }
import ../helpers/office { moved_on, otter_run, two_bridges }
import ../helpers/report_form {
  Entries, continue_look, fill_in, pick, pier_bats, pier_bats_saved, reminders,
}
import ../main { play }

with scenarios

fn change_account(tab: BrowserTab, name: Str) {
  tab.click("Your account")
  tab.click("Sign out")
  expect not tab.is_visible(css(".unsent-looks"))
  sign_in_by_form(tab, name, "a-password")
}

const how_long = "This device keeps a look for about six months (182 days) after its last change, and then erases it. Nothing sends it by itself."

test "a crew is told of each unsent look until it's discarded or sent" with test_tabs {
  play(() => {
    (office, otter_id) = two_bridges()
    var tab = office.open_form()
    tab.click("Bats occupied")
    tab.click("Report")
    pick(tab, otter_run)
    fill_in(tab, Entries { birds: :empty, bats: :empty })
    tab.close()

    (mill, otter) =
      ("Begun at Mill Creek · B-1 Bats occupied", "For Otter Run · B-2 Birds empty, Bats empty")
    tab = office.ann.open_tab("/")
    for path in [
      "/",
      "/visits",
      "/jobs",
      "/sightings",
      "/bridges/{office.bridge_id}",
      "/bridges/{otter_id}",
    ] {
      tab.visit(path)
      expect reminders(tab).sorted() == [mill, otter]
      expect tab.is_visible("You have 2 unsent looks.") and tab.is_visible(how_long)
    }

    change_account(tab, "bea")
    expect tab.is_visible("Add a bridge") and not tab.is_visible(css(".unsent-looks"))
    change_account(tab, "ann")
    tab.click(in_row("For Otter Run · B-2", "Open it"))
    expect tab.value("Bridge") == otter_run and reminders(tab) == [mill]
    tab.click("Discard")
    tab.click("Jobs")
    expect reminders(tab) == [mill] and tab.is_visible("You have 1 unsent look.")

    tab.click("Open it")
    expect reminders(tab).is_empty()
    tab.click("Birds empty")
    tab.click("Send report")
    expect office.saved_at(office.bridge_id) == ["2027-01-09 birds empty, bats occupied: "]
    expect office.saved_at(otter_id).is_empty() and not tab.is_visible(css(".unsent-looks"))

    // Opening a form isn't a look.
    tab.click("Report a look")
    tab.click("Bridge")
    tab.click("Report")
    tab.click("Jobs")
    expect not tab.is_visible(css(".unsent-looks"))
  })
}

test "a look is sent from its reminder months later, once, with its own day" with test_tabs {
  play(() => {
    (office, _) = two_bridges()
    first = office.open_form()
    fill_in(first, pier_bats)
    first.close()

    later = moved_on(office, each("2027-05-09", "2027-07-10"))
    tab = later.ann.open_tab("/")
    expect later.reports().is_empty()
    tab.click("Open it")
    continue_look(tab)
    tab.click("Send report")
    expect later.saved_at(later.bridge_id) == [pier_bats_saved]
    expect not tab.is_visible(css(".unsent-looks"))
  })
}

test "every screen leads to an unsent look, unless its form is there" with test_tabs {
  play(() => {
    (office, otter_id) = two_bridges()
    (tab, own_path) = (office.open_form(), "/report/{office.bridge_id}")
    fill_in(tab, pier_bats)
    for path in [
      "/",
      "/bridges/{office.bridge_id}",
      "/report",
      "/report/{otter_id}",
      "/sightings",
      "/visits",
      "/jobs",
      "/account",
      "/people",
      "/forgot-password",
      "/reset",
      "/bridges/nowhere",
      "/report/nowhere",
      "/nowhere",
    ] {
      tab.visit(path)
      expect reminders(tab) == ["Begun at Mill Creek · B-1 Birds empty, Bats occupied"]
      tab.click("Open it")
      expect tab.address() == own_path and tab.value("Note (optional)") == "Pier 2"
      expect reminders(tab).is_empty()
    }
  })
}

// Where a look is begun.
type Form = mill | otter | anywhere
type Step = begin(Form) | send(Form) | discard(Form) | new_tab | next_day | biologist_looks
type Steps = List<Step> where it.size <= 5

test "the reminders are just the looks that have been begun, and not sent or discarded" (
  first: Form,
  steps: Steps,
) with test_tabs {
  set_time_limit(120s)
  play(() => {
    var (office, otter_id) = two_bridges()
    paths: List<Text> = ["/report/{office.bridge_id}", "/report/{otter_id}", "/report"]
    var tab = office.ann.open_tab("/"), unsent = List<Form>(), sent_count = 0
    var today = date("2027-01-09")
    opening: Steps = [:begin(first)]
    for step in opening + steps {
      match step {
        :begin(form) if not unsent.has(form) => {
          tab.visit(paths[Int(form)])
          if form == :anywhere { pick(tab, otter_run) }
          fill_in(tab, pier_bats)
          unsent.push(form)
        }
        :send(form) | :discard(form) if unsent.has(form) => {
          tab.click(css(".unsent-looks a[href='{paths[Int(form)]}']"))
          if step is :send(_) {
            continue_look(tab)
            sent_count += 1
          }

          tab.click(if step is :send(_) { "Send report" } else { "Discard" })
          unsent.retain(other => other != form)
        }
        :new_tab | :next_day => {
          tab.close()
          if step is :next_day {
            today = today.plus_days(1) else never
            office = moved_on(office, "{today}")
          }

          tab = office.ann.open_tab("/")
        }
        :biologist_looks => {
          change_account(tab, "bea")
          expect tab.is_visible("Your account") and not tab.is_visible(css(".unsent-looks"))
          change_account(tab, "ann")
        }
        else => {}
      }

      tab.click("Jobs")
      for form in Form.all {
        links = tab.count(css(".unsent-looks a[href='{paths[Int(form)]}']"))
        expect links == unsent.count(it => it == form)
      }

      expect office.reports().size + office.saved_at(otter_id).size == sent_count
    }
  })
}

test "a look that's erased was kept for as long as its reminder said" with test_tabs {
  play(() => {
    (office, _) = two_bridges()
    first = office.open_form()
    fill_in(first, pier_bats)
    first.close()
    for (day, is_kept) in [("2027-07-10", true), ("2027-07-12", false)] {
      tab = moved_on(office, day).ann.open_tab("/")
      expect tab.is_visible(how_long) == is_kept
      expect tab.stored_keys(:unsent).is_empty() != is_kept
      tab.close()
    }
  })
}

test "nobody is told of a look once its account's session has run out" with test_tabs {
  play(() => {
    (office, _) = two_bridges()
    tab = office.open_form()
    fill_in(tab, pier_bats)
    tab.click("Jobs")
    expect reminders(tab).size == 1
    set_date("2027-05-09")
    wait(1m)
    expect tab.is_visible("Your session has ended.") and reminders(tab).is_empty()
    tab.reload()
    expect tab.is_visible("Welcome") and reminders(tab).is_empty()
    sign_in_by_form(tab, "ann", "a-password")
    expect reminders(tab).size == 1
  })
}

test "a reminder doesn't name a bridge that was typed over" with test_tabs {
  play(() => {
    (office, _) = two_bridges()
    tab = office.open_form()
    tab.type("Bridge", "Otter Run")
    tab.click("Bats occupied")
    tab.click("Report")
    tab.click("Birds empty")
    tab.click("Jobs")
    expect reminders(tab).sorted()
      == ["For Otter Run Bats occupied", "No bridge chosen Birds empty"]
  })
}

test "a look whose reply was lost with its tab is said to be perhaps saved, and isn't resent"
    with test_tabs {
  play(() => {
    (office, _) = two_bridges()
    first = office.open_form()
    fill_in(first, pier_bats)
    first.set_network(:lost_reply(1))
    first.click("Send report")
    first.close()
    tab = office.ann.open_tab("/jobs")
    wait(15s)
    expect tab.is_visible("It may already have been saved.")
    tab.click("Open it")
    tab.click("It was saved")
    tab.click("Jobs")
    expect reminders(tab).is_empty() and office.saved_at(office.bridge_id) == [pier_bats_saved]
  })
}
