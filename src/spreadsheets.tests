// Importing a bridge's past looks, and downloading its reports.
import test_tabs { css }
import server/scenarios
import ../share/new_look { NewLook }
import ../share/weeks { date }
import ./helpers/accounts { signed_in }
import ./helpers/bridge_page { choose_sheet, drop_sheet, october_weeks, rings }
import ./helpers/clock { set_date }
import ./helpers/office { open_office, two_bridges }
import ./helpers/requests { add_bridge, reviewing }
import ./looks { PastLooks }
import ./main { play }

with scenarios

const two_looks =
  "Date,Birds,Bats,Note\n2024-06-18,occupied,empty,=Swallows\n2023-01-03,empty,empty,\n"

test "past looks are shown before they're saved, and a second import adds nothing" with test_tabs {
  play(() => {
    office = open_office()
    tab = office.open_bridge(office.bea)
    choose_sheet(tab, two_looks)
    expect tab.has_text(css("dialog"), "2 looks, with birds or bats in 1.")
    expect office.reports().is_empty()
    tab.click("Import")
    expect rings(tab, 24) == ["occupied", "occupied", "empty"] and rings(tab, 0)[0] == "empty"

    office.bea.send(reviewing(office.reports()[0], birds: :dismiss))
    choose_sheet(tab, two_looks)
    tab.click("Import")
    expect tab.is_visible("Added 0 looks. 2 already on record.")

    tab.click("More")
    tab.click("Download the reports")
    expect tab.downloads()[0].text().lines()[1..] == [
      "2023-01-03,empty,empty,,bea",
      `"2024-06-18","dismissed sighting","empty","'=Swallows","bea"`,
    ]
  })
}

test "a download can't bring back a finding that was withdrawn" with test_tabs {
  play(() => {
    (office, _) = two_bridges()
    office.report("2026-10-02", :empty, :empty)
    office.ann.send(reviewing(office.reports()[0], bats: :withdraw))
    tab = office.open_bridge(office.bea)
    tab.click("More")
    tab.click("Download the reports")
    [download] = tab.downloads() else never
    expect download.text().lines()[1..] == ["2026-10-02,empty,withdrawn,,ann"]

    choose_sheet(tab, download.body)
    expect tab.is_visible("Row 2: for bats, write occupied, empty or unchecked.")
    expect tab.is_disabled("Import") and october_weeks(tab)[0] == "unchecked"
  })
}

test "a sheet that isn't UTF-8 is refused, and can be chosen again once it is" with test_tabs {
  play(() => {
    (office, _) = two_bridges()
    tab = office.open_bridge(office.bea)
    top = "Date,Birds,Bats,Note\n2026-06-04,occupied,empty,"
    windows_1252_n_tilde: [u8] = [0xf1]
    choose_sheet(tab, concat([top, "Pe", windows_1252_n_tilde, "a pier\n"]))
    expect tab.is_visible("Save the sheet as CSV UTF-8, and choose it again.")
    expect tab.is_disabled("Import")

    drop_sheet(tab, "{top}Peña pier\n")
    expect tab.has_text(css("dialog"), "1 look, with birds or bats in 1.")
    tab.click("Import")
    expect office.saved_at(office.bridge_id) == ["2026-06-04 birds occupied, bats empty: Peña pier"]
  })
}

test "a sheet with only its headings and a blank line is refused" with test_tabs {
  play(() => {
    (office, _) = two_bridges()
    tab = office.open_bridge(office.bea)
    choose_sheet(tab, "Date,Birds,Bats\n\n")
    expect tab.is_visible("That file has no looks in it.") and tab.is_disabled("Import")
  })
}

test "a file with a bad row can't be imported" with test_tabs {
  play(() => {
    office = open_office()
    tab = office.open_bridge(office.bea)
    choose_sheet(tab, "{two_looks}6/1/2025,empty,empty,\n")
    expect tab.is_visible("Row 4: write the date as 2026-03-24.") and tab.is_disabled("Import")
  })
}

test "a file isn't imported with a sighting or the end of a note left out" with test_tabs {
  play(() => {
    office = open_office()
    tab = office.open_bridge(office.bea)
    (text, why) = each(
      (
        "Date,Birds,Bats,Bats\n2025-06-01,empty,empty,occupied",
        "The first row has two columns called Bats.",
      ),
      (
        "Date,Birds,Bats,Note\n2025-06-01,empty,empty,No nests, but guano at pier 2",
        "Row 2: a cell is in a column that has no name.",
      ),
    )

    choose_sheet(tab, text)
    expect tab.is_disabled("Import") and tab.is_visible(why)
  })
}

test "the preview names the columns that won't be imported" with test_tabs {
  play(() => {
    office = open_office()
    tab = office.open_bridge(office.bea)
    choose_sheet(tab, "Site,Date,Birds,Bats,Notes\nB-2,2025-06-01,empty,empty,Otter Run")
    expect tab.has_text(css("dialog"), "These columns won't be imported: Site, Notes.")
    expect tab.has_text(css("dialog"), "Every row will count as a look under Mill Creek.")
  })
}

test "a sheet that names another bridge is refused, and one that only names this one is imported"
    with test_tabs {
  play(() => {
    office = open_office()
    depot = add_bridge(office.bea, "Depot Street", "D-4")
    tab = office.bea.open_tab("/bridges/{depot}")
    choose_sheet(
      tab,
      "Bridge,Date,Birds,Bats\nD-4,2025-06-01,empty,empty\nD-5,2025-06-08,empty,empty",
    )
    expect tab.is_disabled("Import")
    expect tab.is_visible("Row 3: “D-5” isn't this bridge's number or name.")
    expect office.bea.send(Server.looks.at_bridge(depot)).is_empty()

    tab.click("Cancel")
    choose_sheet(tab, """
      Bridge,Date,Birds,Bats
      d - 4,2025-06-01,empty,empty
      depot street,2025-06-08,empty,empty
      ,2025-06-15,empty,empty
      """)
    expect tab.count(css("dialog .alert")) == 0
    tab.click("Import")
    expect office.bea.send(Server.looks.at_bridge(depot)).size == 3
  })
}

test "two files that are dropped together aren't taken for one" with test_tabs {
  play(() => {
    office = open_office()
    tab = office.open_bridge(office.bea)
    choose_sheet(tab, two_looks)
    tab.add_file("more.csv", "text/csv", "Date,Birds,Bats\n2022-01-03,empty,occupied")
    tab.drop_files(css(".drop-zone"), ["looks.csv", "more.csv"])
    expect tab.is_disabled("Import") and tab.is_visible("Import one file at a time.")
  })
}

test "a sheet may have a look of the day that the device woke on" with test_tabs {
  play(() => {
    office = open_office(today: "2027-01-07")
    tab = office.open_bridge(office.bea)
    set_date("2027-01-09")
    choose_sheet(tab, "Date,Birds,Bats\n2027-01-09,empty,occupied")
    tab.click("Import")
    expect office.reports().map(it => it.day) == [date("2027-01-09")]
  })
}

test "only the biologist imports, and one bad look stops all of them" {
  play(() => {
    office = open_office()
    good = NewLook { day: date("2026-01-01"), birds: :empty, bats: :empty }
    for person in [copy office.ann, signed_in("admin")] {
      expect person.send(Server.looks.add_past(office.bridge_id, [good])) fails e
        and e.kind is :forbidden
    }

    too_soon = NewLook { ..good, day: date("2027-03-02") }
    expect office.bea.send(Server.looks.add_past(office.bridge_id, [good, too_soon])) fails e
      and e.kind is :invalid
    expect office.reports().is_empty()
  })
}

test "an imported sighting isn't lost because another on that day was dismissed" {
  play(() => {
    office = open_office()
    office.report_empty("2025-06-01", 1)
    crews = NewLook { day: date("2026-06-01"), birds: :empty, bats: :occupied, note: "Stains " }
    office.ann.send(Server.looks.report(office.bridge_id, crews))
    office.bea.send(reviewing(office.reports()[1], bats: :dismiss))

    // The first row is the crew's own, as a sheet would have it.
    past: PastLooks = [
      NewLook { ..crews, note: "Stains" },
      NewLook { ..crews, note: "200 bats at dusk" },
    ]
    expect office.bea.send(Server.looks.add_past(office.bridge_id, past)) == 1
    expect office.reports()[1..].map(it => (it.note, it.counted.bats))
      == [("Stains ", :unchecked), ("200 bats at dusk", :occupied)]
  })
}

test "an import doesn't bring back a withdrawn \"empty\", even with another note" {
  play(() => {
    office = open_office()
    office.report_empty("2026-06-01", 1)
    office.bea.send(reviewing(office.reports()[0], bats: :withdraw))
    again = NewLook { day: date("2026-06-01"), birds: :empty, bats: :empty, note: "Reworded" }
    expect office.bea.send(Server.looks.add_past(office.bridge_id, [again])) == 0
  })
}
