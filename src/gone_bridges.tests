// An unsent look whose bridge has left the list.
import calls { Seen }
import test_tabs { BrowserTab, css }
import server/scenarios { wait }
import ./bridges { ListedBridge }
import ./helpers/accounts { signed_in }
import ./helpers/bridge_page { rings }
import ./helpers/office { mill_creek, moved_on, otter_run, two_bridges }
import ./helpers/report_form { continue_look, pick }
import ./helpers/requests { add_bridge, merge_into }
import ./main { play }

with scenarios

const has_gone = "This look's bridge has gone from the list. Choose another, or discard the look."
const colony_look = "2027-01-05 birds empty, bats occupied: Pier 2 colony"

fn enter_colony(tab: BrowserTab) {
  tab.type("Day of the look", "2027-01-05")
  tab.click("Birds empty")
  tab.click("Bats occupied")
  tab.type("Note (optional)", "Pier 2 colony")
}

fn shows_colony(tab: BrowserTab) -> Bool {
  tab.value("Day of the look") == "2027-01-05"
    and tab.is_checked("Birds empty")
    and tab.is_checked("Bats occupied")
    and tab.value("Note (optional)") == "Pier 2 colony"
}

fn fail_to_send(tab: BrowserTab) {
  tab.set_network(:offline)
  tab.click("Send report")
  wait(40s)
  tab.set_network(:ok)
}

fn remove_bridge(id: Str) {
  admin = signed_in("admin")
  listed = ListedBridge { id, details: admin.send(Server.bridges.details(id)) }
  admin.send(Server.bridges.remove(Seen.of(listed)))
}

test "an unsent look can be sent to another bridge once its own is removed" with test_tabs {
  play(() => {
    (office, otter_id) = two_bridges()
    var tab = office.open_form()
    enter_colony(tab)
    fail_to_send(tab)
    tab.close()
    remove_bridge(office.bridge_id)
    if each(false, true) {
      tab = office.ann.open_tab("/")
      expect tab.is_visible("Begun at a bridge that has gone from the list")
      tab.click("Open it")
    } else {
      tab = office.open_form()
    }

    expect tab.is_visible(has_gone) and shows_colony(tab) and tab.value("Bridge") == ""
    pick(tab, otter_run)
    expect not tab.is_visible(has_gone)
    tab.click("Send report")
    expect office.saved_at(otter_id) == [colony_look]
    expect rings(tab, 0)[0] == "occupied" and not tab.is_visible(css(".unsent-looks"))
  })
}

test "an unsent look's reminder leads to the kept bridge after a merge" with test_tabs {
  play(() => {
    (office, otter_id) = two_bridges()
    var tab = office.open_form()
    enter_colony(tab)
    fail_to_send(tab)
    tab.close()
    merge_into(office.bea, office.bridge_id, otter_id)
    tab = office.ann.open_tab("/")
    expect tab.is_visible("Begun at {otter_run}")
    tab.click("Open it")
    expect not tab.is_visible(has_gone) and tab.value("Bridge") == otter_run
    tab.click("Send report")
    expect office.saved_at(otter_id) == [colony_look]
  })
}

type Fate = kept | merged | removed | merged_and_removed
type Sending = not_tried | failed | still_trying
type Return = open_tab | new_tab | next_day

// Mill Creek is the form's own bridge, or is picked at Report.
data Story { is_picked: Bool, sending: Sending, fate: Fate, way: Return, discards: Bool }

fn check_story(story: Story) {
  var (office, otter_id) = two_bridges()
  alder_id = add_bridge(office.bea, "Alder", "A")
  var tab = if story.is_picked { office.ann.open_tab("/report") } else { office.open_form() }
  if story.is_picked { pick(tab, mill_creek) }
  enter_colony(tab)
  if story.sending != :not_tried {
    tab.set_network(:offline)
    tab.click("Send report")
    if story.sending == :failed or story.way == :open_tab { wait(40s) }
  }

  if story.way != :open_tab { tab.close() }
  if story.fate is :merged | :merged_and_removed {
    merge_into(office.bea, office.bridge_id, alder_id)
  }

  if story.fate == :removed { remove_bridge(office.bridge_id) }
  if story.fate == :merged_and_removed { remove_bridge(alder_id) }
  if story.way == :next_day { office = moved_on(office, "2027-01-10") }
  if story.way != :open_tab { tab = office.ann.open_tab("/") }
  tab.set_network(:ok)
  if story.way != :open_tab {
    wait(15s)
    tab.click("Open it")
    if tab.is_visible("It wasn't saved") { tab.click("It wasn't saved") }
    continue_look(tab)
  }

  wait(15s)
  is_gone = story.fate is :removed | :merged_and_removed
  expect shows_colony(tab) and tab.is_visible(has_gone) == is_gone
  var saved_id: Text? = none
  if story.discards {
    // A look that's still being entered has no Discard until it's been left, or its bridge goes.
    if story.way == :open_tab and not is_gone { tab.reload() }
    tab.click("Discard")
    if tab.is_visible("Discard them all") { tab.click("Discard them all") }
    expect tab.value("Note (optional)") == "" and not tab.is_visible(has_gone)
  } else {
    tab.click("Send report")
    saved_id = if story.fate == :kept { office.bridge_id } else { alder_id }
    if is_gone {
      expect shows_colony(tab)
      pick(tab, otter_run)
      tab.click("Send report")
      saved_id = otter_id
    }
  }

  for listed in office.bea.send(Server.bridges.suggest("")) {
    count = if listed.id == saved_id { 1 } else { 0 }
    expect office.saved_at(listed.id) == List.filled(count, Text(colony_look))
  }

  tab.click("Jobs")
  expect not tab.is_visible(css(".unsent-looks"))
}

test "an unsent look can be read, and sent or discarded, whatever becomes of its bridge" (
  story: Story,
) with test_tabs {
  set_time_limit(120s)
  play(() => check_story(story))
}

test "a removed bridge's look comes back, however it was begun and is returned to" with test_tabs {
  set_time_limit(120s)
  play(() => check_story(Story {
    is_picked: each(false, true),
    sending: :failed,
    fate: :removed,
    way: each(Return.all),
    discards: each(false, true),
  }))
}

test "the form of a bridge that isn't listed says so, and makes no reminder" with test_tabs {
  play(() => {
    (office, _) = two_bridges()
    remove_bridge(office.bridge_id)
    tab = office.open_form()
    expect tab.is_visible("That bridge isn't on the list.") and not tab.is_visible(has_gone)
    tab.click("Jobs")
    expect not tab.is_visible(css(".unsent-looks"))
  })
}
