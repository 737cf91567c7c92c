// The office's list of bridges.
import calls
import fields
import text_search
import extra/data_table { Query, ServerPage }
import extra/text_order
import server/backend { Tx, User }
import ./access
import ./records { Bridge, BridgeNumber, Place, Title, number_key }
import ./state { State }

pub data Details { name: Title, number: BridgeNumber, route: Place = "", county: Place = "" }
pub Details is fields.Fields

pub data ListedBridge { key id: Text, details: Details }
pub ListedBridge is fields.Fields

fn Details.new(bridge: Bridge) -> Details {
  Details { name: bridge.name, number: bridge.number, route: bridge.route, county: bridge.county }
}

fn Details.to_save(self) -> Bridge {
  Bridge { name: @name, number: @number, route: @route, county: @county }
}

// Returns the bridges that have every one of the words, which are already folded.
fn matching(db: State, words: [Text]) -> List<ListedBridge> {
  var found = List<ListedBridge>()
  for row in db.bridges.all() {
    bridge = row.value()
    text = text_search.fold("{bridge.name} {bridge.number} {bridge.route} {bridge.county}")
    if words.all(word => text.contains(word)) {
      found.push(ListedBridge { id: row.key(), details: Details(bridge) })
    }
  }

  found
}

// A state has thousands of bridges, so the table gets them a page at a time.
export query list(_user: User, db: State, query: Query) -> ServerPage<ListedBridge> {
  var found = matching(db, query.search_words())
  order = query.order("name")
  text_order.sort_by(edit found, listed => listed.details.name)
  match order.field {
    "route" => text_order.sort_by(edit found, listed => listed.details.route)
    "county" => text_order.sort_by(edit found, listed => listed.details.county)
    else => {}
  }

  if order.is_descending { found.reverse() }
  query.page_of(found)
}

// The first few bridges that match what's been typed in a picker.
export query suggest(_user: User, db: State, typed: Text) -> List<ListedBridge> {
  var found = matching(db, Query { search: typed }.search_words())
  text_order.sort_by(edit found, listed => listed.details.name)
  found.truncate(30)
  found
}

export query details(_user: User, db: State, id: Text) -> Details { Details(access.bridge(db, id)) }

// Returns the new bridge's id.
export mutation add(edit db: State, edit tx: Tx, details: Details) -> Text {
  access.permit(tx, :keep_bridges)
  id = tx.new_id()
  check_number_is_free(db, id, details.number)
  db.bridges.insert(id, details.to_save())
  id
}

// If a bridge were listed twice, its sightings could be under one and its windows under the other.
fn check_number_is_free(db: State, id: Str, number: Str) {
  if db.bridges.find(it => it.number, number_key(number)) is some((other_id, other))
      and other_id != id {
    fail calls.invalid("{other.name} already has that number.", field: "number")
  }
}
