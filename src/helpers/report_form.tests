// Filling in the report form, leaving it, and coming back to it.
import test_tabs { BrowserTab, css, role }
import server/scenarios { TestClient, wait }
import ../../share/calendar { Status }
import ./accounts { signed_in }
import ./clock { move_to_next_day }
import ./office { Office }

// ## Filling it in

// What a crew enters. The day and the note are left alone if they're none.
pub data Entries { day: Text? = none, birds: Status, bats: Status, note: Text? = none }

pub const nests_seen = Entries { birds: :occupied, bats: :empty }
pub const bats_seen = Entries { birds: :empty, bats: :occupied }
pub const pier_bats = Entries { ..bats_seen, note: "Pier 2" }

// How `saved_at` gives `pier_bats`, if it was begun on the day that `two_bridges` sets.
pub const pier_bats_saved = "2027-01-09 birds empty, bats occupied: Pier 2"

pub fn fill_in(tab: BrowserTab, entries: Entries) {
  if entries.day is some(day) { tab.type("Day of the look", day) }
  tab.click("Birds {entries.birds.name}")
  tab.click("Bats {entries.bats.name}")
  if entries.note is some(note) { tab.type("Note (optional)", note) }
}

pub fn is_filled_in(tab: BrowserTab, entries: Entries) -> Bool {
  (entries.day is not some(day) or tab.value("Day of the look") == day)
    and tab.is_checked("Birds {entries.birds.name}")
    and tab.is_checked("Bats {entries.bats.name}")
    and tab.value("Note (optional)") == (entries.note else "")
}

pub fn pick(tab: BrowserTab, label: Str) {
  tab.type("Bridge", label.first_bytes(4))
  tab.click(role(:option, label))
}

// Sends with no signal, and waits until the page has given up.
pub fn fail_to_send(tab: BrowserTab) {
  tab.set_network(:offline)
  tab.click("Send report")
  wait(40s)
  tab.set_network(:ok)
}

// ## Coming back to it

// A look from another day waits for this, so that it isn't mistaken for a blank form.
pub fn continue_look(tab: BrowserTab) {
  if tab.is_visible("Continue here") { tab.click("Continue here") }
}

pub fn reminders(tab: BrowserTab) -> List<Text> { tab.texts(css(".unsent-looks li > span")) }

// Every way back to a form. One that's added here is tried by each scene that goes through them.
pub table WayBack | closes_tab: Bool {
  stay            | false
  reload          | false
  other_screen    | false
  new_tab         | true
  next_day        | true
}

// Ann's phone, and the address that it opens a new tab at.
pub type Phone { owner: TestClient, pub tab: BrowserTab, pub address: Text }

// Opens the form of the office's bridge, or else Report, where a bridge has to be picked.
pub fn open_phone(office: Office, picks_bridge: Bool = false) -> Phone {
  address: Text = if picks_bridge { "/report" } else { "/report/{office.bridge_id}" }
  Phone { owner: office.ann, tab: office.ann.open_tab(address), address }
}

pub fn Phone.leave_and_return(edit self, way: WayBack) {
  @leave(way)
  @come_back(way)
}

// These are the two halves, for a scene in which something happens meanwhile.
pub fn Phone.leave(self, way: WayBack) {
  match way {
    :stay | :reload => {}
    :other_screen => @tab.click("Jobs")
    :new_tab | :next_day => @tab.close()
  }
}

// A new tab opens at `landing`, if that's given, and the scene goes on from there.
pub fn Phone.come_back(edit self, way: WayBack, landing: Str? = none) {
  match way {
    :stay => {}
    :reload => @tab.reload()
    :other_screen => @tab.back()
    :new_tab | :next_day => {
      if way == :next_day {
        move_to_next_day()
        @owner = signed_in("ann")
      }

      @tab = @owner.open_tab(landing else @address)
    }
  }
}
