import test_tabs { css, role }
import server/scenarios { TestClient, anonymous }
import ./helpers/accounts { invited, signed_in }
import ./helpers/office { open_office, surveyed_office }
import ./helpers/requests { add_bridge, edit_bridge, reporting }
import ./main { play, play_after_upgrade }

with scenarios

test "the biologist adds a bridge, but not a second with the same number" with test_tabs {
  play(() => {
    (bea, _) = invited("bea", :biologist)
    tab = bea.open_tab("/")
    expect tab.is_visible("The office hasn't added any bridges yet.")
    for number in ["B-1", " b-1 "] {
      tab.visit("/")
      tab.click("Add a bridge")
      tab.type("Name", "Mill Creek")
      tab.type("Structure number", number)
      tab.click("Add")
    }

    expect tab.is_visible("Mill Creek already has that number.")
    expect numbers(bea, Query {}) == ["B-1"]
  })
}

test "a number is taken whatever its case and spacing, for a new bridge and for an edit" {
  play(() => {
    (bea, _) = invited("bea", :biologist)
    _ = add_bridge(bea, "Mill Creek", "B 1")
    (otter, was) =
      (add_bridge(bea, "Otter Run", "B-1"), Details { name: "Otter Run", number: "B-1" })
    for number in ["B1", "B  1", "b\t1", "B\u{a0}1", "B\u{200b}1"] {
      expect add_bridge(bea, "Twin", number) fails e
        and e.message == "Mill Creek already has that number."
      expect bea.send(Server.bridges.update(otter, Edit.of(was, Details { ..was, number }))) fails e
        and e.message == "Mill Creek already has that number."
    }

    // A bridge doesn't clash with itself.
    _ = bea.send(Server.bridges.update(otter, Edit.of(was, Details { ..was, number: "b - 1" })))
    expect numbers(bea, Query {}) == ["B 1", "b - 1"]
  })
}

test "a number is taken even if it's pasted with another dash or a control character" {
  play(() => {
    (bea, _) = invited("bea", :biologist)
    _ = add_bridge(bea, "Mill Creek", "041-0227")
    for number in ["041\u{2011}0227", "041\u{2013}0227", "041\u{2212}0227", "041-0227\u{1f}"] {
      expect add_bridge(bea, "Twin", number) fails e
        and e.message == "Mill Creek already has that number."
    }
  })
}

test "field staff can see the bridges but can't add one, and a visitor can't see them"
    with test_tabs {
  play(() => {
    ((bea, _), (ann, _)) = (invited("bea", :biologist), invited("ann"))
    _ = add_bridge(bea, "Mill Creek")
    tab = ann.open_tab("/")
    expect tab.has_text(css("tbody"), "Mill Creek") and not tab.is_visible("Add a bridge")
    expect add_bridge(ann, "Otter Run", "B-2") fails e and e.kind is :forbidden
    expect anonymous().send(Server.bridges.list(Query {})) fails e and e.kind is :signed_out
  })
}

test "the list is searched by any of a bridge's details, and sorted by a column" {
  play(() => {
    (bea, _) = invited("bea", :biologist)
    for details in [
      Details { name: "otter Run", number: "B-1", route: "US 9", county: "Adams" },
      Details { name: "Peña Wash", number: "B-2", route: "US 20", county: "Clay" },
      Details { name: "Mill Creek", number: "B-3", route: "SR 4", county: "Clay" },
    ] {
      _ = bea.send(Server.bridges.add(details))
    }

    expect numbers(bea, Query {}) == ["B-3", "B-1", "B-2"]
    expect numbers(bea, Query { sort: "-county" }) == ["B-2", "B-3", "B-1"]
    expect numbers(bea, Query { search: "clay us" }) == ["B-2"]
    expect numbers(bea, Query { search: "PENA" }) == ["B-2"]
  })
}

test "every bridge is found by its number, in any spelling that would be refused as a twin" {
  play(() => {
    (bea, _) = invited("bea", :biologist)
    for n in 1..=120 { _ = add_bridge(bea, "Creek {999 - n}", "B-{n} N") }
    for n in 1..=120 {
      for typed in ["B-{n} N", "b-{n}n", "B\u{2013}{n}\u{200b}N"] {
        expect bea.send(Server.bridges.suggest(typed)).first()?.details.number == "B-{n} N"
        expect numbers(bea, Query { search: typed, page_size: 100 }).has("B-{n} N")
      }
    }
  })
}

fn numbers(reader: TestClient, query: Query) -> List<Text> {
  reader.send(Server.bridges.list(query)).rows.map(listed => listed.details.number)
}

test "the list shows each bridge's own calendar, longest window and last look" with test_tabs {
  play(() => {
    office = surveyed_office()
    _ = add_bridge(office.bea, "Alder Fork", "B-2")
    otter = add_bridge(office.bea, "Otter Run", "B-3")
    office.ann.send(reporting(otter, "2026-07-03", :empty, :empty))
    tab = office.ann.open_tab("/?sort=-window")
    expect tab.texts(css("tbody td:nth-child(4)"))
      == ["5 weeks Dec 10 – Jan 14", "1 week Jul 2 – Jul 8", "None yet"]
    expect tab.texts(css("tbody td:nth-child(5)")) == ["Feb 5, 2026", "Jul 3, 2026", "Never"]
    expect tab.name_of(css("tr:has([href$='{office.bridge_id}']) .strip"))
      == "Weeks: 1 occupied, 7 empty, 44 unchecked"
    expect tab.count(css(".strip .is-occupied:nth-child(6)")) == 1
    expect tab.count(css(".strip .is-empty:nth-child(27)")) == 1
  })
}

test "a bridge's years are shown apart, newest first" with test_tabs {
  play(() => {
    office = surveyed_office()
    tab = office.open_bridge(office.ann)
    expect tab.texts(css(".years > span:not(:empty)")) == ["2026", "2025", "2023"]
    expect [2, 3, 4].map(row => tab.name_of(css(".years > div:nth-of-type({row})"))) == [
      "Weeks: 0 occupied, 5 empty, 47 unchecked",
      "Weeks: 0 occupied, 3 empty, 49 unchecked",
      "Weeks: 1 occupied, 0 empty, 51 unchecked",
    ]
  })
}

test "the office renames a bridge, and removes it while it has no reports" with test_tabs {
  play(() => {
    office = open_office()
    tab = office.open_bridge(office.bea)
    tab.click("More")
    tab.click("Edit details")
    tab.type("Name", "Mill Race")
    tab.type("County", "Clay")
    tab.click("Save")
    expect tab.texts(css("main > header hgroup")) == ["Mill Race B-1 · Clay"]
    tab.click("More")
    tab.click("Remove this bridge")
    tab.click("Remove")
    expect tab.address() == "/" and numbers(office.bea, Query {}).is_empty()
  })
}

test "a bridge isn't changed by field staff or from an old screen, or removed once it's reported" {
  play(() => {
    office = open_office()
    (id, was) = (copy office.bridge_id, Details { name: "Mill Creek", number: "B-1" })
    renaming = Server.bridges.update(id, Edit.of(was, Details { ..was, name: "Mill Race" }))
    removing = Server.bridges.remove(Seen.of(ListedBridge { id, details: was }))
    expect office.ann.send(renaming) fails e and e.kind is :forbidden
    expect office.ann.send(removing) fails e and e.kind is :forbidden

    office.report("2026-06-01", :occupied, :empty)
    expect office.bea.send(removing) fails e
      and e.message == "This bridge has reports, so it stays on the list."

    _ = add_bridge(office.bea, "Otter Run", "B-2")
    renumbering = Server.bridges.update(id, Edit.of(was, Details { ..was, number: "B-2" }))
    expect office.bea.send(renumbering) fails e and e.field == "number"
    _ = office.bea.send(renaming)
    expect office.bea.send(renumbering) fails e and e.code == "changed_elsewhere"
  })
}

test "an admin can't part a bridge from its sightings by renumbering or renaming it" {
  play(() => {
    (office, admin) = (open_office(), signed_in("admin"))
    office.report("2025-06-04", :empty, :occupied)
    was = Details { name: "Mill Creek", number: "B-1" }
    for edited in [Details { ..was, number: "X-9" }, Details { ..was, name: "Old Mill" }] {
      expect admin.send(Server.bridges.update(office.bridge_id, Edit.of(was, edited))) fails e
        and e.kind is :forbidden
    }

    expect add_bridge(admin, "Mill Creek", "B-1") fails e and e.field == "number"
  })
}

test "an admin is only offered the edit until a report comes, and an open form is then refused"
    with test_tabs {
  play(() => {
    office = open_office()
    tab = office.open_bridge(signed_in("admin"))
    tab.click("More")
    tab.click("Edit details")
    tab.type("Route", "US 9")
    office.report("2025-06-04", :empty, :empty)
    tab.click("Save")
    expect tab.is_visible("This bridge has reports, so only the biologist can edit it.")
    tab.click("Cancel")
    tab.click("More")
    expect tab.texts(role(:menuitem)) == ["Print", "Download the reports"]
  })
}

test "each of two bridges that an earlier release gave one number warns of the other"
    with test_tabs {
  play_after_upgrade(["B 1", "B1"], () => {
    tab = invited("ann").0.open_tab("/bridges/0")
    expect tab.texts(css("h1")) == ["Creek 0"]
    expect tab.has_text(css("main"), "Creek 1 · B1 has the same structure number")
    tab.click("Creek 1 · B1")
    expect tab.has_text(css("main"), "Creek 0 · B 1 has the same structure number")
    edit_bridge(signed_in("admin"), "0", details => { details.number = "X-9" })
    tab.reload()
    expect tab.count(css(".twin")) == 0
  })
}

table Spelling | number: BridgeNumber | structure: Int {
  spaced       | "B 1"                | 1
  joined       | "b1"                 | 1
  hyphen       | "B-1"                | 2
  en_dash      | "B\u{2013}1"         | 2
  longer       | "B 10"               | 3
}

type Spellings = List<Spelling> where 1 <= it.size <= 4

test "a bridge's twins are just the others with its number, until it's renumbered" (
  saved: Spellings,
) {
  set_time_limit(120s)
  play_after_upgrade(saved.map(it => it.number), () => {
    (bea, _) = invited("bea", :biologist)
    for renumbered in [none, some(0)] {
      if renumbered is some(i) {
        edit_bridge(bea, "{i}", details => { details.number = "X-9" })
      }

      for here in 0..saved.size {
        var expected = List<Text>()
        for other, spelling in saved {
          if other == here or renumbered == other or renumbered == here { continue }
          if spelling.structure == saved[here].structure { expected.push("{other}") }
        }

        expect bea.send(Server.bridges.listing("{here}")).twins.map(it => it.id) == expected
      }
    }
  })
}
