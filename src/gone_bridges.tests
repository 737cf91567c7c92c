// An unsent look whose bridge has left the list.
import test_tabs { css }
import server/scenarios { wait }
import ./bridges
import ./helpers/accounts { signed_in }
import ./helpers/bridge_page { rings }
import ./helpers/office { mill_creek, otter_run, two_bridges }
import ./helpers/report_form {
  Entries, WayBack, bats_seen, continue_look, fail_to_send, fill_in, is_filled_in, open_phone, pick,
}
import ./helpers/requests { add_bridge, merge_into, remove_bridge }
import ./main { play }

with scenarios

const has_gone = "This look's bridge has gone from the list. Choose another, or discard the look."
const colony = Entries { ..bats_seen, day: "2027-01-05", note: "Pier 2 colony" }
const colony_saved = "2027-01-05 birds empty, bats occupied: Pier 2 colony"

test "an unsent look can be sent to another bridge once its own is removed" with test_tabs {
  play(() => {
    (office, otter_id) = two_bridges()
    var tab = office.open_form()
    fill_in(tab, colony)
    fail_to_send(tab)
    tab.close()
    remove_bridge(signed_in("admin"), office.bridge_id)
    if each(false, true) {
      tab = office.ann.open_tab("/")
      expect tab.is_visible("Begun at a bridge that has gone from the list")
      tab.click("Open it")
    } else {
      tab = office.open_form()
    }

    expect tab.is_visible(has_gone) and is_filled_in(tab, colony) and tab.value("Bridge") == ""
    pick(tab, otter_run)
    expect not tab.is_visible(has_gone)
    tab.click("Send report")
    expect office.saved_at(otter_id) == [colony_saved]
    expect rings(tab, 0)[0] == "occupied" and not tab.is_visible(css(".unsent-looks"))
  })
}

test "an unsent look's reminder leads to the kept bridge after a merge" with test_tabs {
  play(() => {
    (office, otter_id) = two_bridges()
    var tab = office.open_form()
    fill_in(tab, colony)
    fail_to_send(tab)
    tab.close()
    merge_into(office.bea, office.bridge_id, otter_id)
    tab = office.ann.open_tab("/")
    expect tab.is_visible("Begun at {otter_run}")
    tab.click("Open it")
    expect not tab.is_visible(has_gone) and tab.value("Bridge") == otter_run
    tab.click("Send report")
    expect office.saved_at(otter_id) == [colony_saved]
  })
}

type Fate = kept | merged | removed | merged_and_removed
type Sending = not_tried | failed | still_trying

// Mill Creek is the form's own bridge, or is picked at Report.
data Story { is_picked: Bool, sending: Sending, fate: Fate, way: WayBack, discards: Bool }

fn check_story(story: Story) {
  (office, otter_id) = two_bridges()
  alder_id = add_bridge(office.bea, "Alder", "A")
  var phone = open_phone(office, story.is_picked)
  if story.is_picked { pick(phone.tab, mill_creek) }
  fill_in(phone.tab, colony)
  if story.sending != :not_tried {
    phone.tab.set_network(:offline)
    phone.tab.click("Send report")
    if story.sending == :failed or not story.way.closes_tab { wait(40s) }
  }

  // It takes a signal to open another screen, or this one again.
  if story.way is :reload | :other_screen { phone.tab.set_network(:ok) }
  phone.leave(story.way)
  if story.fate is :merged | :merged_and_removed {
    merge_into(office.bea, office.bridge_id, alder_id)
  }

  if story.fate == :removed { remove_bridge(signed_in("admin"), office.bridge_id) }
  if story.fate == :merged_and_removed { remove_bridge(signed_in("admin"), alder_id) }
  phone.come_back(story.way, landing: "/")
  tab = phone.tab
  tab.set_network(:ok)
  if story.way != :stay {
    wait(15s)
    if story.way.closes_tab { tab.click("Open it") }
    if tab.is_visible("It wasn't saved") { tab.click("It wasn't saved") }
    continue_look(tab)
  }

  wait(15s)
  is_gone = story.fate is :removed | :merged_and_removed
  expect is_filled_in(tab, colony) and tab.is_visible(has_gone) == is_gone
  var saved_id: Text? = none
  if story.discards {
    // A look that's still being entered has no Discard until it's been left, or its bridge goes.
    if story.way == :stay and not is_gone { tab.reload() }
    tab.click("Discard")
    if tab.is_visible("Discard them all") { tab.click("Discard them all") }
    expect tab.value("Note (optional)") == "" and not tab.is_visible(has_gone)
  } else {
    tab.click("Send report")
    saved_id = if story.fate == :kept { office.bridge_id } else { alder_id }
    if is_gone {
      expect is_filled_in(tab, colony)
      pick(tab, otter_run)
      tab.click("Send report")
      saved_id = otter_id
    }
  }

  for listed in office.bea.send(Server.bridges.suggest("")) {
    count = if listed.id == saved_id { 1 } else { 0 }
    expect office.saved_at(listed.id) == List.filled(count, Text(colony_saved))
  }

  tab.click("Jobs")
  expect not tab.is_visible(css(".unsent-looks"))
}

test "an unsent look can be read, and sent or discarded, whatever becomes of its bridge" (
  story: Story,
) with test_tabs {
  set_time_limit(120s)
  play(() => check_story(story))
}

test "a removed bridge's look comes back, however it was begun and is returned to" with test_tabs {
  set_time_limit(120s)
  play(() => check_story(Story {
    is_picked: each(false, true),
    sending: :failed,
    fate: :removed,
    way: each(WayBack.all),
    discards: each(false, true),
  }))
}

test "the form of a bridge that isn't listed says so, and makes no reminder" with test_tabs {
  play(() => {
    (office, _) = two_bridges()
    remove_bridge(signed_in("admin"), office.bridge_id)
    tab = office.open_form()
    expect tab.is_visible("That bridge isn't on the list.") and not tab.is_visible(has_gone)
    tab.click("Jobs")
    expect not tab.is_visible(css(".unsent-looks"))
  })
}
