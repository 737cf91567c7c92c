// The bridge that an unsent look is for.
import test_tabs { BrowserTab, css }
import server/scenarios { wait }
import ../bridges
import ../helpers/accounts { signed_in }
import ../helpers/bridge_page { rings }
import ../helpers/clock { set_date }
import ../helpers/office { Office, mill_creek, open_office, otter_run, two_bridges }
import ../helpers/report_form {
  Entries, WayBack, bats_seen, continue_look, fail_to_send, fill_in, is_filled_in, open_phone, pick,
  pier_bats, pier_bats_saved, reminders,
}
import ../helpers/requests { add_bridge, edit_bridge, merge_into, remove_bridge }
import ../main { play }

with scenarios

// ## What the crew does to its field

test "a look whose bridge was typed over with no signal comes back with none" with test_tabs {
  play(() => {
    (office, otter_id) = two_bridges()
    for n in 100..140 { _ = add_bridge(office.bea, "Alder Fork", "A-{n}") }
    var phone = open_phone(office)
    phone.tab.set_network(:offline)
    phone.tab.type("Bridge", "Otter Run")
    fill_in(phone.tab, pier_bats)
    phone.tab.set_network(:ok)
    phone.leave_and_return(each(WayBack.reload, :new_tab))

    tab = phone.tab
    expect tab.value("Bridge") == "" and is_filled_in(tab, pier_bats)
    tab.click("Send report")
    expect tab.address() == "/report/{office.bridge_id}"
    pick(tab, otter_run)
    tab.click("Send report")
    expect office.saved_at(otter_id) == [pier_bats_saved] and office.reports().is_empty()
  })
}

type BridgeEdit = type_over | paste_over | cut_short | clear | pick_mill | pick_otter | retype_end
type BridgeEdits = List<BridgeEdit> where it.size <= 3

fn edit_bridge_field(tab: BrowserTab, change: BridgeEdit) {
  match change {
    :type_over => tab.type("Bridge", "Otter Run")
    :paste_over => {
      tab.press_in("Bridge", "ctrl+a")
      tab.paste("Bridge", "Otter")
    }
    :cut_short => {
      tab.press_in("Bridge", "end")
      tab.press("backspace")
    }
    :clear => tab.type("Bridge", "")
    :pick_mill => pick(tab, mill_creek)
    :pick_otter => pick(tab, otter_run)
    :retype_end => {
      tab.press_in("Bridge", "end")
      tab.press("x")
      tab.press("backspace")
    }
  }

  tab.focus("Note (optional)")
}

// The crew goes by what the field shows, so the look is at that bridge, or else at none.
fn check_bridge_after(changes: [BridgeEdit], way: WayBack) {
  (office, otter_id) = two_bridges()
  var phone = open_phone(office)
  fill_in(phone.tab, pier_bats)
  for change in changes { edit_bridge_field(phone.tab, change) }
  shown = phone.tab.value("Bridge")
  phone.leave_and_return(way)
  tab = phone.tab
  if way.closes_tab { continue_look(tab) }

  is_picked = shown == mill_creek or shown == otter_run
  expect tab.value("Bridge") == if is_picked or way == :stay { shown } else { "" }
  tab.click("Send report")
  for (id, label) in [(office.bridge_id, mill_creek), (otter_id, otter_run)] {
    expect office.saved_at(id)
      == List.filled(if shown == label { 1 } else { 0 }, Text(pier_bats_saved))
  }
}

test "a look is only saved at the bridge that the crew left in its field" (
  changes: BridgeEdits,
  way: WayBack,
) with test_tabs {
  set_time_limit(120s)
  play(() => check_bridge_after(changes, way))
}

test "a look follows each edit of the form's own bridge, or of one that was picked" with test_tabs {
  set_time_limit(120s)
  play(() => {
    var changes = List.filled(each(0, 1), BridgeEdit.pick_otter)
    changes.push(each(BridgeEdit.all))
    check_bridge_after(changes, each(WayBack.new_tab, :next_day))
  })
}

test "Escape takes back what was typed over a bridge, in the unsent look too" with test_tabs {
  play(() => {
    (office, _) = two_bridges()
    tab = office.open_form()
    fill_in(tab, pier_bats)
    tab.type("Bridge", "Otter")
    tab.press("escape")
    tab.press("escape")
    expect tab.value("Bridge") == mill_creek
    tab.reload()
    tab.click("Send report")
    expect office.saved_at(office.bridge_id) == [pier_bats_saved]
  })
}

test "Discard and Continue here show the bridge that the form then has" with test_tabs {
  play(() => {
    (office, _) = two_bridges()
    (change, discards) = (each(BridgeEdit.type_over, :clear, :pick_otter), each(true, false))
    var phone = open_phone(office)
    fill_in(phone.tab, pier_bats)
    phone.leave_and_return(if discards { :new_tab } else { :next_day })
    tab = phone.tab
    edit_bridge_field(tab, change)
    tab.click(if discards { "Discard" } else { "Continue here" })
    if discards { tab.click("Discard them all") }
    expect tab.value("Bridge") == mill_creek
    fill_in(tab, pier_bats)
    tab.click("Send report")
    expect office.saved_at(office.bridge_id) == [pier_bats_saved]
  })
}

type News = signal | renamed | merged | midnight

test "news that comes while a bridge is typed over doesn't put it back" with test_tabs {
  set_time_limit(120s)
  play(() => {
    (office, otter_id) = two_bridges()
    tab = office.open_form()
    fill_in(tab, pier_bats)
    tab.set_network(:offline)
    tab.type("Bridge", "Otter Run")
    match each(News.all) {
      :signal => {}
      :renamed => edit_bridge(office.bea, office.bridge_id, it => { it.name = "Mill Race" })
      :merged => merge_into(office.bea, office.bridge_id, add_bridge(office.bea, "Alder", "A"))
      :midnight => set_date("2027-01-10")
    }

    wait(40s)
    tab.set_network(:ok)
    wait(40s)
    expect tab.value("Bridge") == "Otter Run"
    tab.reload()
    continue_look(tab)
    expect tab.value("Bridge") == ""
    pick(tab, otter_run)
    tab.click("Send report")
    expect office.saved_at(otter_id) == [pier_bats_saved] and office.reports().is_empty()
  })
}

// ## What the office does to the bridge

const has_gone = "This look's bridge has gone from the list. Choose another, or discard the look."
const colony = Entries { ..bats_seen, day: "2027-01-05", note: "Pier 2 colony" }
const colony_saved = "2027-01-05 birds empty, bats occupied: Pier 2 colony"

test "an unsent look can be sent to another bridge once its own is removed" with test_tabs {
  play(() => {
    (office, otter_id) = two_bridges()
    var tab = office.open_form()
    fill_in(tab, colony)
    fail_to_send(tab)
    tab.close()
    remove_bridge(signed_in("admin"), office.bridge_id)
    if each(false, true) {
      tab = office.ann.open_tab("/")
      expect tab.is_visible("Begun at a bridge that has gone from the list")
      tab.click("Open it")
    } else {
      tab = office.open_form()
    }

    expect tab.is_visible(has_gone) and is_filled_in(tab, colony) and tab.value("Bridge") == ""
    pick(tab, otter_run)
    expect not tab.is_visible(has_gone)
    tab.click("Send report")
    expect office.saved_at(otter_id) == [colony_saved]
    expect rings(tab, 0)[0] == "occupied" and not tab.is_visible(css(".unsent-looks"))
  })
}

test "a look whose picked bridge is removed is refused as it is, and is sent to another"
    with test_tabs {
  play(() => {
    (office, otter_id) = two_bridges()
    var tab = office.ann.open_tab("/report")
    pick(tab, otter_run)
    fill_in(tab, bats_seen)
    tab.close()
    remove_bridge(signed_in("admin"), otter_id)

    tab = office.ann.open_tab("/")
    expect reminders(tab) == ["For Otter Run · B-2 Birds empty, Bats occupied"]
    tab.click("Open it")
    expect tab.is_visible(has_gone) and is_filled_in(tab, bats_seen)
    expect not tab.is_visible("That bridge isn't on the list.")
    tab.click("Send report")
    expect tab.is_visible("That bridge isn't on the list.")
    pick(tab, mill_creek)
    tab.click("Send report")
    expect office.saved_at(office.bridge_id) == ["2027-01-09 birds empty, bats occupied: "]
    expect not tab.is_visible(css(".unsent-looks"))
  })
}

test "an unsent look's reminder leads to the kept bridge after a merge" with test_tabs {
  play(() => {
    (office, otter_id) = two_bridges()
    var tab = office.open_form()
    fill_in(tab, colony)
    fail_to_send(tab)
    tab.close()
    merge_into(office.bea, office.bridge_id, otter_id)
    tab = office.ann.open_tab("/")
    expect tab.is_visible("Begun at {otter_run}")
    tab.click("Open it")
    expect not tab.is_visible(has_gone) and tab.value("Bridge") == otter_run
    tab.click("Send report")
    expect office.saved_at(otter_id) == [colony_saved]
  })
}

test "an unsent look is saved at the kept bridge, after two merges" with test_tabs {
  set_time_limit(120s)
  play(() => {
    (office, picks_bridge, way) = (open_office(), each(false, true), each(WayBack.all))
    (a, b) = (add_bridge(office.bea, "Alder", "A"), add_bridge(office.bea, "Birch", "B"))
    var phone = open_phone(Office { ..office, bridge_id: a }, picks_bridge)
    if picks_bridge { pick(phone.tab, "Alder · A") }
    fill_in(phone.tab, Entries { ..bats_seen, day: "2027-01-08" })
    merge_into(office.bea, a, b)
    merge_into(office.bea, b, office.bridge_id)
    newcomer = add_bridge(office.bea, "Aspen", "A")
    wait(5s)
    phone.leave(way)
    phone.come_back(way, landing: "/bridges/{a}")
    tab = phone.tab
    if way.closes_tab {
      tab.click("Report a look")
      tab.click("Open it")
    }

    continue_look(tab)
    tab.click("Send report")
    expect tab.address() == "/bridges/{office.bridge_id}?weeks=4"
    expect office.saved_at(office.bridge_id) == ["2027-01-08 birds empty, bats occupied: "]
    expect office.saved_at(newcomer).is_empty()
    tab.click("Report a look")
    expect not tab.is_visible("Open it")
  })
}

type Fate = kept | merged | removed | merged_and_removed
type Sending = not_tried | failed | still_trying

// Mill Creek is the form's own bridge, or is picked at Report.
data Story { is_picked: Bool, sending: Sending, fate: Fate, way: WayBack, discards: Bool }

fn check_story(story: Story) {
  (office, otter_id) = two_bridges()
  alder_id = add_bridge(office.bea, "Alder", "A")
  var phone = open_phone(office, story.is_picked)
  if story.is_picked { pick(phone.tab, mill_creek) }
  fill_in(phone.tab, colony)
  if story.sending != :not_tried {
    phone.tab.set_network(:offline)
    phone.tab.click("Send report")
    if story.sending == :failed or not story.way.closes_tab { wait(40s) }
  }

  // It takes a signal to open another screen, or this one again.
  if story.way is :reload | :other_screen { phone.tab.set_network(:ok) }
  phone.leave(story.way)
  if story.fate is :merged | :merged_and_removed {
    merge_into(office.bea, office.bridge_id, alder_id)
  }

  if story.fate == :removed { remove_bridge(signed_in("admin"), office.bridge_id) }
  if story.fate == :merged_and_removed { remove_bridge(signed_in("admin"), alder_id) }
  phone.come_back(story.way, landing: "/")
  tab = phone.tab
  tab.set_network(:ok)
  if story.way != :stay {
    wait(15s)
    if story.way.closes_tab { tab.click("Open it") }
    if tab.is_visible("It wasn't saved") { tab.click("It wasn't saved") }
    continue_look(tab)
  }

  wait(15s)
  is_gone = story.fate is :removed | :merged_and_removed
  expect is_filled_in(tab, colony) and tab.is_visible(has_gone) == is_gone
  var saved_id: Text? = none
  if story.discards {
    // A look that's still being entered has no Discard until it's been left, or its bridge goes.
    if story.way == :stay and not is_gone { tab.reload() }
    tab.click("Discard")
    if tab.is_visible("Discard them all") { tab.click("Discard them all") }
    expect tab.value("Note (optional)") == "" and not tab.is_visible(has_gone)
  } else {
    tab.click("Send report")
    saved_id = if story.fate == :kept { office.bridge_id } else { alder_id }
    if is_gone {
      expect is_filled_in(tab, colony)
      pick(tab, otter_run)
      tab.click("Send report")
      saved_id = otter_id
    }
  }

  for listed in office.bea.send(Server.bridges.suggest("")) {
    count = if listed.id == saved_id { 1 } else { 0 }
    expect office.saved_at(listed.id) == List.filled(count, Text(colony_saved))
  }

  tab.click("Jobs")
  expect not tab.is_visible(css(".unsent-looks"))
}

test "an unsent look can be read, and sent or discarded, whatever becomes of its bridge" (
  story: Story,
) with test_tabs {
  set_time_limit(120s)
  play(() => check_story(story))
}

test "a removed bridge's look comes back, however it was begun and is returned to" with test_tabs {
  set_time_limit(120s)
  play(() => check_story(Story {
    is_picked: each(false, true),
    sending: :failed,
    fate: :removed,
    way: each(WayBack.all),
    discards: each(false, true),
  }))
}

test "the form of a bridge that isn't listed says so, and makes no reminder" with test_tabs {
  play(() => {
    (office, _) = two_bridges()
    remove_bridge(signed_in("admin"), office.bridge_id)
    tab = office.open_form()
    expect tab.is_visible("That bridge isn't on the list.") and not tab.is_visible(has_gone)
    tab.click("Jobs")
    expect not tab.is_visible(css(".unsent-looks"))
  })
}
