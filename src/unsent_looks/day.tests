// The day that the report form gives a look. A device that sleeps runs no timers, and may hear no
// event when it wakes, so sleep is played by setting the date.
import test_tabs { BrowserTab, css, open_blank_tab, role }
import server/scenarios { wait }
import ../../share/weeks { date }
import ../helpers/accounts { sign_in_by_form }
import ../helpers/bridge_page { rings }
import ../helpers/clock { current_date, move_to_next_day, set_date, wait_until_late }
import ../helpers/office { Office, mill_creek, open_office }
import ../helpers/report_form {
  Phone, WayBack, bats_seen, continue_look, fill_in, nests_seen, open_phone,
}
import ../main { play }

with scenarios

// It's January 7, and Mill Creek has a clear job for January 8 to 14 next year.
fn office_with_job() -> Office {
  office = open_office(today: "2027-01-07")
  office.report("2025-01-09", :empty, :empty)
  office.schedule("2028-01-08", 1)
  office
}

fn Office.last_day(self) -> Text { "{@reports().last()?.day else panic("no look was saved")}" }

test "the form suggests the day that it is where the crew is" with test_tabs {
  play(() => {
    _ = open_office()
    tab = open_blank_tab()
    tab.set_time_zone("Pacific/Honolulu")
    tab.visit("/report")
    sign_in_by_form(tab, "ann", "a-password")
    expect tab.value("Day of the look") == "2027-02-28"
  })
}

test "a look that can't be sent until after midnight keeps its day" with test_tabs {
  play(() => {
    office = open_office()
    wait_until_late()
    tab = office.open_form()
    fill_in(tab, nests_seen)
    tab.set_network(:offline)
    tab.click("Send report")
    wait(4m)
    tab.set_network(:ok)
    tab.click("Send report")
    expect office.reports().map(report => report.day) == [date("2027-03-01")]
  })
}

test "a form that nobody has touched moves on to the new day" with test_tabs {
  play(() => {
    office = open_office()
    wait_until_late()
    tab = office.ann.open_tab("/report")
    expect tab.value("Day of the look") == "2027-03-01"
    wait(4m)
    expect tab.value("Day of the look") == "2027-03-02"
  })
}

test "a look that's begun as soon as the device wakes is of that day" with test_tabs {
  play(() => {
    (office, sleeps_on_form) = (office_with_job(), each(false, true))
    tab = office.open_bridge(office.ann)
    if sleeps_on_form { tab.click("Report a look") }
    set_date("2027-01-09")
    if not sleeps_on_form { tab.click("Report a look") }
    fill_in(tab, bats_seen)
    tab.click("Send report")
    expect office.last_day() == "2027-01-09"
    expect tab.texts(css(".entry .badge")) == ["Conflict"]
    expect rings(tab, 0) == ["unchecked", "unchecked", "unchecked"]
  })
}

test "a look that was begun before the device slept keeps its day" with test_tabs {
  play(() => {
    office = office_with_job()
    tab = office.open_form()
    tab.click("Birds empty")
    set_date("2027-01-09")
    fill_in(tab, bats_seen)
    tab.click("Send report")
    expect office.last_day() == "2027-01-07"
    expect tab.texts(css(".entry .badge")) == ["Clear"]
  })
}

// Whether the device sleeps until the next day or is left awake for a while, and how the crew then
// comes back to the form.
data Idling { sleeps: Bool = false, pauses: Bool = false, way: WayBack = :stay }
type Idlings = List<Idling> where it.size <= 3

// Each way to make the first entry. The last two enter a day.
type Beginning = finding | key | note | pasted_note | bridge | earlier_day | suggested_day

fn idle(edit phone: Phone, idling: Idling) {
  if idling.sleeps { move_to_next_day() }
  if idling.pauses { wait(70s) }
  phone.leave_and_return(idling.way)
  continue_look(phone.tab)
}

// Returns the day that the look should have.
fn begin(tab: BrowserTab, beginning: Beginning) -> Text {
  match beginning {
    :finding => tab.click("Bats empty")
    :key => tab.press_in("Bats empty", "space")
    :note => tab.type("Note (optional)", "P")
    :pasted_note => tab.paste("Note (optional)", "Pier 2")
    :bridge => {
      tab.type("Bridge", "m")
      tab.click(role(:option, mill_creek))
    }
    :earlier_day => {
      tab.type("Day of the look", "2027-01-02")
      return "2027-01-02"
    }
    :suggested_day => {
      suggested = tab.value("Day of the look")
      tab.type("Day of the look", "2027-01-02")
      tab.type("Day of the look", suggested)
      return suggested
    }
  }

  "{current_date()}"
}

fn check_day(before: [Idling], beginning: Beginning, after: [Idling]) {
  office = office_with_job()
  var phone = open_phone(office, picks_bridge: beginning == :bridge)
  for idling in before { idle(edit phone, idling) }
  day = begin(phone.tab, beginning)
  for idling in after { idle(edit phone, idling) }
  fill_in(phone.tab, bats_seen)
  phone.tab.click("Send report")
  expect office.last_day() == day
}

test "a look has the day that was entered, or else the device's date when it was begun" (
  before: Idlings,
  beginning: Beginning,
  after: Idlings,
) with test_tabs {
  set_time_limit(120s)
  play(() => check_day(before, beginning, after))
}

test "every way to begin a look gives it the right day, straight after sleep" with test_tabs {
  (sleep, pause) = (Idling { sleeps: true }, Idling { pauses: true })
  play(() => check_day([sleep], each(Beginning.all), [sleep, pause]))
}

test "a blank form shows the new day when it's opened, or two seconds after waking" with test_tabs {
  play(() => {
    office = office_with_job()
    tab = office.open_bridge(office.ann)
    set_date("2027-01-08")
    tab.click("Report a look")
    expect tab.value("Day of the look") == "2027-01-08"
    set_date("2027-01-09")
    wait(2s)
    expect tab.value("Day of the look") == "2027-01-09"
  })
}

test "a look that's discarded leaves nothing of its day to the next" with test_tabs {
  play(() => {
    office = office_with_job()
    tab = office.open_form()
    tab.click("Bats empty")
    tab.reload()
    tab.type("Day of the look", "2027-01-02")
    tab.click("Discard")
    tab.click("Discard them all")
    set_date("2027-01-09")
    fill_in(tab, bats_seen)
    tab.click("Send report")
    expect office.last_day() == "2027-01-09"
  })
}
