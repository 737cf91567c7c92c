// The day that the report form gives a look, on a device that sleeps.
import test_tabs { BrowserTab, css }
import server/scenarios
import ../share/weeks { date }
import ./jobs { NewJob }
import ./looks { Office, open_office, rings }
import ./main { play }
import ./options { set_date }

with scenarios

// A device that sleeps runs no timers, and may hear no event when it wakes.
fn sleep_until(day: Str) { set_date(day) }

// It's January 7, and Mill Creek has a clear job for January 8 to 14 next year.
fn office_with_job() -> Office {
  set_date("2027-01-07")
  office = open_office()
  office.report("2025-01-09", :empty, :empty)
  job = NewJob { title: "Paint", start: date("2028-01-08"), length: 1 }
  office.bea.send(Server.jobs.schedule(office.bridge_id, job))
  office
}

fn Office.last_day(self) -> Text { "{@reports().last()?.day else panic("no look was saved")}" }

fn send_bats(tab: BrowserTab) {
  tab.click("Birds empty")
  tab.click("Bats occupied")
  tab.click("Send report")
}

test "a look that's begun as soon as the device wakes is of that day" with test_tabs {
  play(() => {
    (office, sleeps_on_form) = (office_with_job(), each(false, true))
    tab = office.open_bridge(office.ann)
    if sleeps_on_form { tab.click("Report a look") }
    sleep_until("2027-01-09")
    if not sleeps_on_form { tab.click("Report a look") }
    send_bats(tab)
    expect office.last_day() == "2027-01-09"
    expect tab.texts(css(".entry .badge")) == ["Conflict"]
    expect rings(tab, 0) == ["unchecked", "unchecked", "unchecked"]
  })
}

test "a look that was begun before the device slept keeps its day" with test_tabs {
  play(() => {
    office = office_with_job()
    tab = office.ann.open_tab("/report/{office.bridge_id}")
    tab.click("Birds empty")
    sleep_until("2027-01-09")
    send_bats(tab)
    expect office.last_day() == "2027-01-07"
    expect tab.texts(css(".entry .badge")) == ["Clear"]
  })
}
