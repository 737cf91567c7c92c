import test_tabs { css }
import server/scenarios { TestClient, anonymous }
import ./main { play }
import ./people { invited }

with scenarios

pub fn add_bridge(office: TestClient, name: Title, number: BridgeNumber = "B-1") -> Text {
  office.send(Server.bridges.add(Details { name, number }))
}

test "the biologist adds a bridge, but not a second with the same number" with test_tabs {
  play(() => {
    tab = invited("bea", :biologist).0.open_tab("/")
    expect tab.is_visible("The office hasn't added any bridges yet.")
    for number in ["B-1", " b-1 "] {
      tab.visit("/")
      tab.click("Add a bridge")
      tab.type("Name", "Mill Creek")
      tab.type("Structure number", number)
      tab.click("Add")
    }

    expect tab.is_visible("Mill Creek already has that number.")
    expect tab.count(css("tbody tr")) == 1
  })
}

test "field staff can see the bridges but can't add one, and a visitor can't see them"
    with test_tabs {
  play(() => {
    ((bea, _), (ann, _)) = (invited("bea", :biologist), invited("ann"))
    _ = add_bridge(bea, "Mill Creek")
    tab = ann.open_tab("/")
    expect tab.has_text(css("tbody"), "Mill Creek") and not tab.is_visible("Add a bridge")
    expect add_bridge(ann, "Otter Run", "B-2") fails e and e.kind is :forbidden
    expect anonymous().send(Server.bridges.list(Query {})) fails e and e.kind is :signed_out
  })
}

test "the list is searched by any of a bridge's details, and sorted by a column" {
  play(() => {
    (bea, _) = invited("bea", :biologist)
    for details in [
      Details { name: "otter Run", number: "B-1", route: "US 9", county: "Adams" },
      Details { name: "Peña Wash", number: "B-2", route: "US 20", county: "Clay" },
      Details { name: "Mill Creek", number: "B-3", route: "SR 4", county: "Clay" },
    ] {
      _ = bea.send(Server.bridges.add(details))
    }

    expect numbers(bea, Query {}) == ["B-3", "B-1", "B-2"]
    expect numbers(bea, Query { sort: "-county" }) == ["B-2", "B-3", "B-1"]
    expect numbers(bea, Query { search: "clay us" }) == ["B-2"]
    expect numbers(bea, Query { search: "PENA" }) == ["B-2"]
  })
}

fn numbers(reader: TestClient, query: Query) -> List<Text> {
  reader.send(Server.bridges.list(query)).rows.map(listed => listed.details.number)
}
