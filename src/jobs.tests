import tasks
import test_tabs { css }
import server/scenarios { becomes_true, wait }
import ./helpers/accounts { signed_in }
import ./helpers/bridge_page { marked_weeks }
import ./helpers/clock { set_date, wait_until_late }
import ./helpers/office { open_office, surveyed_office }
import ./helpers/requests { add_bridge, reporting, reviewing, scheduling }
import ./main { play }

with scenarios

test "the biologist schedules a job across the new year, and cancels it" with test_tabs {
  play(() => {
    office = surveyed_office()
    tab = office.open_bridge(office.bea)
    tab.click("Schedule in Dec 10 – Jan 14")
    expect tab.texts(css("dialog option")) == [
      "Dec 10, 2027 – Jan 7, 2028",
      "Dec 17, 2027 – Jan 14, 2028",
      "Dec 10, 2028 – Jan 7, 2029",
      "Dec 17, 2028 – Jan 14, 2029",
    ]
    tab.type("Work", "Paint")
    tab.type("Dates", "2027-12-17")
    tab.click("Schedule")
    expect tab.texts(css(".jobs li"))
      == ["Paint Mill Creek Dec 17, 2027 – Jan 14, 2028 · 4 weeks Clear Cancel"]
    expect office.bea.send(Server.jobs.unfinished(add_bridge(office.bea, "Otter", "B-2")))
      .is_empty()

    tab.click("Jobs")
    tab.click("Cancel Paint")
    tab.click("Cancel the job")
    expect tab.has_text(css("main"), "No jobs are scheduled.")
  })
}

test "a bridge's wheel marks its own jobs, whatever length is being planned" with test_tabs {
  play(() => {
    office = surveyed_office()
    otter = add_bridge(office.bea, "Otter Run", "B-2")
    office.schedule("2027-12-17", 3)
    expect office.ann.open_tab("/bridges/{otter}").count(css(".job-arc, .job-key")) == 0

    tab = office.open_bridge(office.ann)
    tab.type("Job length in weeks", each("4", ""))
    expect marked_weeks(tab, ".job-arc") == (50, 0) and tab.is_visible("Scheduled job")
    office.schedule("2028-01-22", 1)
    expect becomes_true(5s, () => tab.count(css(".job-arc")) == 2)
    office.bea.send(Server.jobs.cancel(office.jobs()[0].id))
    expect becomes_true(5s, () => tab.count(css(".job-arc")) == 1)
    expect marked_weeks(tab, ".job-arc") == (3, 3)
  })
}

test "a job is refused in an occupied or unchecked week, or on a day that won't do" {
  play(() => {
    office = surveyed_office()
    for (start, length, why) in [
      ("2027-12-10", 6, "Jan 15 – Jan 21 is unchecked, so the job doesn't fit."),
      ("2028-01-22", 3, "Feb 5 – Feb 11 is occupied, so the job doesn't fit."),
      ("2027-01-22", 1, "That day has passed."),
      ("9999-12-24", 2, "Check the year."),
      ("2028-01-25", 2, "Start on the first day of one of the calendar's weeks."),
    ] {
      expect office.schedule(start, length) fails e and e.message == why
    }

    expect office.jobs().is_empty()
    office.schedule("2027-12-10", 5)
  })
}

test "a sighting on February 29 or December 31 stops a job in its own week, and not in the next" {
  play(() => {
    office = open_office()
    office.report_empty("2025-02-26", 2)
    office.report_empty("2025-12-25", 2)
    office.report("2024-02-29", :occupied, :empty)
    office.report("2024-12-31", :empty, :occupied)
    for (start, week) in [
      ("2028-02-26", "Feb 26 – Mar 4"),
      ("2029-02-26", "Feb 26 – Mar 4"),
      ("2027-12-24", "Dec 24 – Dec 31"),
    ] {
      expect office.schedule(start, 1) fails e
        and e.message == "{week} is occupied, so the job doesn't fit."
    }

    // These would begin a week if the year's days were simply counted in sevens.
    for start in ["2028-03-04", "2027-12-31", "2028-12-30"] {
      expect office.schedule(start, 1) fails e and e.field == "start"
    }

    for start in ["2028-01-01", "2028-03-05"] { office.schedule(start, 1) }
    expect office.jobs().map(job => job.start.label(job.length))
      == ["Jan 1 – Jan 7, 2028", "Mar 5 – Mar 11, 2028"]
  })
}

test "only the biologist schedules or cancels a job" with test_tabs {
  play(() => {
    office = surveyed_office()
    office.schedule("2027-12-10", 2)
    for person in [copy office.ann, signed_in("admin")] {
      expect person.send(scheduling(office.bridge_id, "2028-01-22", 2)) fails e
        and e.kind is :forbidden
      expect person.send(Server.jobs.cancel(office.jobs()[0].id)) fails e and e.kind is :forbidden
    }

    tab = office.open_bridge(office.ann)
    expect not tab.is_visible("Schedule in Dec 10 – Jan 14") and not tab.is_visible("Cancel Paint")
  })
}

test "a sighting that comes while the form is open stops the job" with test_tabs {
  play(() => {
    office = surveyed_office()
    tab = office.open_bridge(office.bea)
    tab.click("Schedule in Dec 10 – Jan 14")
    tab.type("Work", "Paint")
    office.report("2026-12-31", :empty, :occupied)
    wait(5s)
    tab.click("Schedule")
    expect tab.is_visible("Dec 24 – Dec 31 is occupied, so the job doesn't fit.")
    expect office.jobs().is_empty()
  })
}

test "a start that passes while the form is open is refused, and not swapped for the next"
    with test_tabs {
  set_time_limit(120s)
  play(() => {
    office = open_office()
    office.report_empty("2026-03-05", 5)
    wait(96h)
    wait_until_late()
    tab = office.open_bridge(office.bea)
    tab.click("Schedule in Mar 5 – Apr 8")
    tab.type("Work", "Paint")
    tab.type("Dates", "2027-03-05")
    wait(4m)
    tab.click("Schedule")
    expect office.jobs().is_empty()
    expect tab.is_visible("That day has passed.")
  })
}

test "a job's form offers no start that passed while the device slept" with test_tabs {
  play(() => {
    office = open_office(today: "2027-01-07")
    office.report("2025-01-09", :empty, :empty)
    tab = office.bea.open_tab("/bridges/{office.bridge_id}?weeks=1")
    set_date("2027-01-09")
    tab.click("Schedule in Jan 8 – Jan 14")
    expect tab.texts(css("dialog option"))[0] == "Jan 8 – Jan 14, 2028"
  })
}

test "a later sighting or withdrawal flags a job, until it's reviewed" with test_tabs {
  play(() => {
    office = surveyed_office()
    office.schedule("2027-12-17", 3)
    tab = office.ann.open_tab("/")
    office.report("2027-01-08", :occupied, :empty)
    expect office.jobs()[0].clashes.is_empty()

    office.report("2027-01-07", :occupied, :empty)
    office.ann.send(reviewing(office.reports()[1], bats: :withdraw))
    expect becomes_true(5s, () => tab.has_text(css("main"), "1 scheduled job falls in weeks"))
    expect office.open_bridge(office.ann).count(css("main .alert.danger")) == 1
    tab.click("See the jobs")
    expect tab.texts(css(".jobs .danger"))
      == ["Dec 17 – Dec 23 is now unchecked.", "Jan 1 – Jan 7 is now occupied.", "Conflict"]

    office.bea.send(reviewing(office.reports()[1], bats: :restore))
    office.bea.send(reviewing(office.reports().last() else never, birds: :dismiss))
    expect becomes_true(5s, () => tab.is_visible("Clear"))
  })
}

test "a job that's under way shows a conflict too, but only for its own bridge" with test_tabs {
  set_time_limit(120s)
  play(() => {
    office = open_office()
    office.report_empty("2026-03-05", 2)
    office.schedule("2027-03-05", 2)
    wait(96h)
    otter = add_bridge(office.bea, "Otter Run", "B-2")
    office.ann.send(reporting(otter, "2027-03-05", :occupied, :occupied))
    tab = office.ann.open_tab("/jobs")
    expect tab.texts(css(".jobs .badge")) == ["Under way"]
    office.report("2027-03-05", :unchecked, :occupied)
    expect becomes_true(5s, () => tab.texts(css(".jobs .badge")) == ["Conflict"])
  })
}

test "a job that races a sighting is either refused or flagged" {
  play(() => {
    office = open_office()
    office.report_empty("2026-12-10", 1)
    simulate(only: [], () => {
      replies = tasks.map_index(2, i => match i {
        0 => office.bea.post_call(scheduling(office.bridge_id, "2027-12-10", 1))
        else => office.ann.post_call(reporting(office.bridge_id, "2026-12-11", :occupied, :empty))
      })

      flagged = office.jobs().map(job => job.clashes.size)
      expect replies[1].status() == 200
      expect flagged == if replies[0].status() == 200 { [1] } else { [] }
    })
  })
}

test "a job is under way from its first day, and is listed through its last" with test_tabs {
  set_time_limit(120s)
  play(() => {
    office = open_office()
    office.report_empty("2026-03-05", 2)
    office.schedule("2027-03-12", 1)
    office.schedule("2027-03-05", 2)
    wait(96h)
    tab = office.ann.open_tab("/jobs")
    expect tab.texts(css(".jobs .badge")) == ["Under way", "Clear"]
    tab.close()
    wait(24h * 13)
    reader = signed_in("ann")
    expect reader.send(Server.jobs.unfinished(none)).size == 2
    wait(24h)
    expect reader.send(Server.jobs.unfinished(none)).is_empty()
  })
}
