// The day that the report form gives a look, on a device that sleeps.
import test_tabs { BrowserTab, css, role }
import time
import server/scenarios { wait }
import ../share/weeks { date }
import ./helpers/bridge_page { choose_sheet, rings }
import ./helpers/clock { set_date }
import ./helpers/office { Office, open_office }
import ./helpers/report_form { continue_look }
import ./main { play }

with scenarios

// A device that sleeps runs no timers, and may hear no event when it wakes.
fn sleep_until(day: Str) { set_date(day) }

// It's January 7, and Mill Creek has a clear job for January 8 to 14 next year.
fn office_with_job() -> Office {
  office = open_office(today: "2027-01-07")
  office.report("2025-01-09", :empty, :empty)
  office.schedule("2028-01-08", 1)
  office
}

fn Office.last_day(self) -> Text { "{@reports().last()?.day else panic("no look was saved")}" }

fn send_bats(tab: BrowserTab) {
  tab.click("Birds empty")
  tab.click("Bats occupied")
  tab.click("Send report")
}

test "a look that's begun as soon as the device wakes is of that day" with test_tabs {
  play(() => {
    (office, sleeps_on_form) = (office_with_job(), each(false, true))
    tab = office.open_bridge(office.ann)
    if sleeps_on_form { tab.click("Report a look") }
    sleep_until("2027-01-09")
    if not sleeps_on_form { tab.click("Report a look") }
    send_bats(tab)
    expect office.last_day() == "2027-01-09"
    expect tab.texts(css(".entry .badge")) == ["Conflict"]
    expect rings(tab, 0) == ["unchecked", "unchecked", "unchecked"]
  })
}

test "a look that was begun before the device slept keeps its day" with test_tabs {
  play(() => {
    office = office_with_job()
    tab = office.ann.open_tab("/report/{office.bridge_id}")
    tab.click("Birds empty")
    sleep_until("2027-01-09")
    send_bats(tab)
    expect office.last_day() == "2027-01-07"
    expect tab.texts(css(".entry .badge")) == ["Clear"]
  })
}

type Idling = sleep | pause | reload | other_screen
type Idlings = List<Idling> where it.size <= 3

// Each way to make the first entry. The last two enter a day.
type Beginning = finding | key | note | pasted_note | bridge | earlier_day | suggested_day

type Phone { tab: BrowserTab, today: time.Date }

fn Phone.idle(edit self, idling: Idling) {
  match idling {
    :sleep => {
      @today = @today.plus_days(1) else never
      sleep_until("{@today}")
    }
    :pause => wait(70s)
    :reload => @tab.reload()
    :other_screen => {
      @tab.click("Jobs")
      @tab.back()
    }
  }

  continue_look(@tab)
}

// Returns the day that the look should have.
fn Phone.begin(self, beginning: Beginning) -> Text {
  match beginning {
    :finding => @tab.click("Bats empty")
    :key => @tab.press_in("Bats empty", "space")
    :note => @tab.type("Note (optional)", "P")
    :pasted_note => @tab.paste("Note (optional)", "Pier 2")
    :bridge => {
      @tab.type("Bridge", "m")
      @tab.click(role(:option, "Mill Creek · B-1"))
    }
    :earlier_day => {
      @tab.type("Day of the look", "2027-01-02")
      return "2027-01-02"
    }
    :suggested_day => {
      suggested = @tab.value("Day of the look")
      @tab.type("Day of the look", "2027-01-02")
      @tab.type("Day of the look", suggested)
      return suggested
    }
  }

  "{@today}"
}

test "a look has the day that was entered, or else the device's date when it was begun" (
  before: Idlings,
  beginning: Beginning,
  after: Idlings,
) with test_tabs {
  set_time_limit(120s)
  play(() => {
    office = office_with_job()
    address: Text = if beginning == :bridge { "/report" } else { "/report/{office.bridge_id}" }
    var phone = Phone { tab: office.ann.open_tab(address), today: date("2027-01-07") }
    for idling in before { phone.idle(idling) }
    day = phone.begin(beginning)
    for idling in after { phone.idle(idling) }
    send_bats(phone.tab)
    expect office.last_day() == day
  })
}

test "every way to begin a look gives it the right day, straight after sleep" with test_tabs {
  play(() => {
    (office, beginning) = (office_with_job(), each(Beginning.all))
    address: Text = if beginning == :bridge { "/report" } else { "/report/{office.bridge_id}" }
    var phone = Phone { tab: office.ann.open_tab(address), today: date("2027-01-07") }
    phone.idle(:sleep)
    day = phone.begin(beginning)
    phone.idle(:sleep)
    phone.idle(:pause)
    send_bats(phone.tab)
    expect office.last_day() == day
  })
}

test "a blank form shows the new day when it's opened, or two seconds after waking" with test_tabs {
  play(() => {
    office = office_with_job()
    tab = office.open_bridge(office.ann)
    sleep_until("2027-01-08")
    tab.click("Report a look")
    expect tab.value("Day of the look") == "2027-01-08"
    sleep_until("2027-01-09")
    wait(2s)
    expect tab.value("Day of the look") == "2027-01-09"
  })
}

test "a look that's discarded leaves nothing of its day to the next" with test_tabs {
  play(() => {
    office = office_with_job()
    tab = office.ann.open_tab("/report/{office.bridge_id}")
    tab.click("Bats empty")
    tab.reload()
    tab.type("Day of the look", "2027-01-02")
    tab.click("Discard")
    tab.click("Discard them all")
    sleep_until("2027-01-09")
    send_bats(tab)
    expect office.last_day() == "2027-01-09"
  })
}

test "a job's form offers no start that passed while the device slept" with test_tabs {
  play(() => {
    office = office_with_job()
    tab = office.bea.open_tab("/bridges/{office.bridge_id}?weeks=1")
    sleep_until("2027-01-09")
    tab.click("Schedule in Jan 8 – Jan 14")
    expect tab.texts(css("dialog option"))[0] == "Jan 8 – Jan 14, 2028"
  })
}

test "a sheet may have a look of the day that the device woke on" with test_tabs {
  play(() => {
    office = office_with_job()
    tab = office.open_bridge(office.bea)
    sleep_until("2027-01-09")
    choose_sheet(tab, "Date,Birds,Bats\n2027-01-09,empty,occupied")
    tab.click("Import")
    expect office.last_day() == "2027-01-09"
  })
}
