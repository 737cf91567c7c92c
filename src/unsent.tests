// Looks that are on a crew's device, and haven't been sent.
import test_tabs { BrowserTab }
import server/scenarios { wait }
import ./helpers/clock { set_date }
import ./helpers/office { mill_creek, moved_on, open_office, otter_run, two_bridges }
import ./helpers/report_form {
  WayBack, continue_look, fill_in, is_filled_in, open_phone, pick, pier_bats, pier_bats_saved,
}
import ./helpers/requests { add_bridge, edit_bridge, merge_into }
import ./main { play }

with scenarios

// What an earlier release left on a device, for birds empty and the note "Pier 2" on March 1, 2027.
const earlier_draft: [u8] = embed "../support/earlier_draft.json"

test "a look that an earlier release left unsent comes back" with test_tabs {
  play(() => {
    office = moved_on(open_office(), each("2027-03-01", "2027-04-01"))
    tab = office.ann.open_tab("/")
    draft = earlier_draft.utf8_lossy().replace("BRIDGE", office.bridge_id)
    tab.store(:unsent, "stet-draft/5691e5f1-3fa9-46df-aafe-5aabda6e3282", draft)
    tab.visit("/report/{office.bridge_id}")
    continue_look(tab)
    tab.click("Bats occupied")
    tab.click("Send report")
    expect office.saved_at(office.bridge_id) == ["2027-03-01 birds empty, bats occupied: Pier 2"]
  })
}

// ## The look's bridge

test "a look whose bridge was typed over with no signal comes back with none" with test_tabs {
  play(() => {
    (office, otter_id) = two_bridges()
    for n in 100..140 { _ = add_bridge(office.bea, "Alder Fork", "A-{n}") }
    var phone = open_phone(office)
    phone.tab.set_network(:offline)
    phone.tab.type("Bridge", "Otter Run")
    fill_in(phone.tab, pier_bats)
    phone.tab.set_network(:ok)
    phone.leave_and_return(each(WayBack.reload, :new_tab))

    tab = phone.tab
    expect tab.value("Bridge") == "" and is_filled_in(tab, pier_bats)
    tab.click("Send report")
    expect tab.address() == "/report/{office.bridge_id}"
    pick(tab, otter_run)
    tab.click("Send report")
    expect office.saved_at(otter_id) == [pier_bats_saved] and office.reports().is_empty()
  })
}

type BridgeEdit = type_over | paste_over | cut_short | clear | pick_mill | pick_otter | retype_end
type BridgeEdits = List<BridgeEdit> where it.size <= 3

fn edit_bridge_field(tab: BrowserTab, change: BridgeEdit) {
  match change {
    :type_over => tab.type("Bridge", "Otter Run")
    :paste_over => {
      tab.press_in("Bridge", "ctrl+a")
      tab.paste("Bridge", "Otter")
    }
    :cut_short => {
      tab.press_in("Bridge", "end")
      tab.press("backspace")
    }
    :clear => tab.type("Bridge", "")
    :pick_mill => pick(tab, mill_creek)
    :pick_otter => pick(tab, otter_run)
    :retype_end => {
      tab.press_in("Bridge", "end")
      tab.press("x")
      tab.press("backspace")
    }
  }

  tab.focus("Note (optional)")
}

// The crew goes by what the field shows, so the look is at that bridge, or else at none.
fn check_bridge_after(changes: [BridgeEdit], way: WayBack) {
  (office, otter_id) = two_bridges()
  var phone = open_phone(office)
  fill_in(phone.tab, pier_bats)
  for change in changes { edit_bridge_field(phone.tab, change) }
  shown = phone.tab.value("Bridge")
  phone.leave_and_return(way)
  tab = phone.tab
  if way.closes_tab { continue_look(tab) }

  is_picked = shown == mill_creek or shown == otter_run
  expect tab.value("Bridge") == if is_picked or way == :stay { shown } else { "" }
  tab.click("Send report")
  for (id, label) in [(office.bridge_id, mill_creek), (otter_id, otter_run)] {
    expect office.saved_at(id)
      == List.filled(if shown == label { 1 } else { 0 }, Text(pier_bats_saved))
  }
}

test "a look is only saved at the bridge that the crew left in its field" (
  changes: BridgeEdits,
  way: WayBack,
) with test_tabs {
  set_time_limit(120s)
  play(() => check_bridge_after(changes, way))
}

test "a look follows each edit of the form's own bridge, or of one that was picked" with test_tabs {
  set_time_limit(120s)
  play(() => {
    var changes = List.filled(each(0, 1), BridgeEdit.pick_otter)
    changes.push(each(BridgeEdit.all))
    check_bridge_after(changes, each(WayBack.new_tab, :next_day))
  })
}

test "Escape takes back what was typed over a bridge, in the unsent look too" with test_tabs {
  play(() => {
    (office, _) = two_bridges()
    tab = office.open_form()
    fill_in(tab, pier_bats)
    tab.type("Bridge", "Otter")
    tab.press("escape")
    tab.press("escape")
    expect tab.value("Bridge") == mill_creek
    tab.reload()
    tab.click("Send report")
    expect office.saved_at(office.bridge_id) == [pier_bats_saved]
  })
}

test "Discard and Continue here show the bridge that the form then has" with test_tabs {
  play(() => {
    (office, _) = two_bridges()
    (change, discards) = (each(BridgeEdit.type_over, :clear, :pick_otter), each(true, false))
    var phone = open_phone(office)
    fill_in(phone.tab, pier_bats)
    phone.leave_and_return(if discards { :new_tab } else { :next_day })
    tab = phone.tab
    edit_bridge_field(tab, change)
    tab.click(if discards { "Discard" } else { "Continue here" })
    if discards { tab.click("Discard them all") }
    expect tab.value("Bridge") == mill_creek
    fill_in(tab, pier_bats)
    tab.click("Send report")
    expect office.saved_at(office.bridge_id) == [pier_bats_saved]
  })
}

type News = signal | renamed | merged | midnight

test "news that comes while a bridge is typed over doesn't put it back" with test_tabs {
  set_time_limit(120s)
  play(() => {
    (office, otter_id) = two_bridges()
    tab = office.open_form()
    fill_in(tab, pier_bats)
    tab.set_network(:offline)
    tab.type("Bridge", "Otter Run")
    match each(News.all) {
      :signal => {}
      :renamed => edit_bridge(office.bea, office.bridge_id, it => { it.name = "Mill Race" })
      :merged => merge_into(office.bea, office.bridge_id, add_bridge(office.bea, "Alder", "A"))
      :midnight => set_date("2027-01-10")
    }

    wait(40s)
    tab.set_network(:ok)
    wait(40s)
    expect tab.value("Bridge") == "Otter Run"
    tab.reload()
    continue_look(tab)
    expect tab.value("Bridge") == ""
    pick(tab, otter_run)
    tab.click("Send report")
    expect office.saved_at(otter_id) == [pier_bats_saved] and office.reports().is_empty()
  })
}
