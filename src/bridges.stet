// The office's list of bridges.
import calls { Edit, Seen }
import fields
import text_search
import time { Date }
import extra/data_table { Query, ServerPage }
import extra/text_order
import server/backend { Tx, User }
import ../share/calendar { Calendar }
import ../share/numbers { number_key }
import ../share/weeks { Span }
import ../share/windows { longest_window }
import ./access
import ./history
import ./records { Bridge, BridgeNumber, Place, Title }
import ./state { State }

pub data Details { name: Title, number: BridgeNumber, route: Place = "", county: Place = "" }
pub Details is fields.Fields

pub data ListedBridge { key id: Text, details: Details }

// A row of the table of bridges.
pub data Overview {
  key id: Text,
  details: Details,
  calendar: Calendar,
  longest_window: Span?,
  last_look: Date?,
}

pub Overview is fields.Fields

pub fn Details.new(bridge: Bridge) -> Details {
  Details { name: bridge.name, number: bridge.number, route: bridge.route, county: bridge.county }
}

pub fn ListedBridge.new(db: State, id: Str) -> ListedBridge {
  ListedBridge { id, details: Details(access.entry(db, id)) }
}

fn Details.to_save(self) -> Bridge {
  Bridge { name: @name, number: @number, route: @route, county: @county }
}

// The ids of the bridges with that number. An earlier release may have saved more than one.
fn numbered(db: State, number: Str) -> List<Text> {
  db.bridges.all_with_key(it => it.number, number_key(number)).keys()
}

fn others_numbered(db: State, id: Str, number: Str) -> List<Text> {
  numbered(db, number).filter(other => other != id)
}

// Returns the bridges that have every one of the words, or have just that number, by name.
fn matching(db: State, search: Str) -> List<ListedBridge> {
  (words, exact) = (Query { search }.search_words(), numbered(db, search))
  var found = List<ListedBridge>()
  for row in db.bridges.all() {
    bridge = row.value()
    text = text_search.fold("{bridge.name} {bridge.number} {bridge.route} {bridge.county}")
    if exact.has(row.key()) or words.all(word => text.contains(word)) {
      found.push(ListedBridge { id: row.key(), details: Details(bridge) })
    }
  }

  text_order.sort_by(edit found, listed => listed.details.name)
  found
}

// A state has thousands of bridges, so the table gets them a page at a time.
export query list(user: User, db: State, query: Query) -> ServerPage<Overview> {
  var found = matching(db, query.search)
  order = query.order("name")
  match order.field {
    "county" => text_order.sort_by(edit found, listed => listed.details.county)
    "window" => {
      lengths = Map.of(found, listed => (listed.id, longest_length(db, user, listed.id)))
      found.sort_by(listed => lengths[listed.id])
    }
    else => {}
  }

  if order.is_descending { found.reverse() }
  page = query.page_of(found)
  ServerPage {
    rows: page.rows.map(it => overview(db, user, it)),
    total: page.total,
    query: page.query,
  }
}

fn longest_length(db: State, user: User, id: Str) -> Int {
  longest_window(db.calendar(user, id))?.length else 0
}

fn overview(db: State, user: User, listed: ListedBridge) -> Overview {
  calendar = db.calendar(user, listed.id)
  Overview {
    id: listed.id,
    details: listed.details,
    longest_window: longest_window(calendar),
    calendar,
    last_look: db.looks_at(user, listed.id).map(((_, look)) => look.day).max(),
  }
}

// The first few bridges that match what's been typed in a picker. One with that number leads.
export query suggest(_user: User, db: State, typed: Text) -> List<ListedBridge> {
  var found = matching(db, typed)
  exact = numbered(db, typed)
  found.sort_by(listed => not exact.has(listed.id))
  found.truncate(30)
  found
}

export query details(_user: User, db: State, id: Text) -> Details { Details(access.bridge(db, id)) }

// For an unsent look, which may have outlived its bridge. That gives none, and isn't refused.
export query find(_user: User, db: State, id: Text) -> Details? {
  db.bridges.get(db.kept_id(id)).map(bridge => Details(bridge))
}

// `id` is the one that the bridge goes by now. `twins` are the other bridges with its number, which
// an earlier release let in.
pub data Listing { id: Text, details: Details, twins: List<ListedBridge> }

export query listing(_user: User, db: State, id: Text) -> Listing {
  bridge = access.bridge(db, id)
  others = others_numbered(db, db.kept_id(id), bridge.number)
  Listing {
    id: db.kept_id(id),
    details: Details(bridge),
    twins: others.map(other => ListedBridge(db, other)),
  }
}

// Returns the new bridge's id.
export mutation add(edit db: State, edit tx: Tx, details: Details) -> Text {
  access.permit(tx, :keep_bridges)
  id = tx.new_id()
  db.bridges.insert(id, details.to_save())
  check_number_is_its_own(db, id, details.number)
  id
}

export mutation update(edit db: State, edit tx: Tx, id: Text, change: Edit<Details>) -> Details {
  access.permit(tx, :keep_bridges)
  was = access.entry(db, id)
  if db.has_looks(id) { access.permit(tx, :edit_reported_bridges) }
  edited = change.over(Details(was))
  now = edited.to_save()
  db.bridges.put(id, now)
  check_number_is_its_own(db, id, edited.number)
  if now != was { history.record(edit db, edit tx, id, :edited(was, now)) }
  edited
}

// For a bridge that was added by mistake.
export mutation remove(edit db: State, edit tx: Tx, seen: Seen<ListedBridge>) {
  access.permit(tx, :keep_bridges)
  id = seen.value.id
  seen.check_unchanged(ListedBridge(db, id))
  if db.has_looks(id) {
    fail calls.invalid("This bridge has reports, so it stays on the list.")
  }

  if db.has_plans(id) {
    fail calls.invalid("The biologist has to cancel this bridge's plans first.")
  }

  if db.visit_requests.count_under(id) > 0 {
    fail calls.invalid("The biologist has to cancel the visits to this bridge first.")
  }

  db.bridges.remove(id)
}

// If a bridge were listed twice, its sightings could be under one and its windows under the other.
// This follows the edit, which a refusal undoes.
fn check_number_is_its_own(db: State, id: Str, number: Str) {
  if others_numbered(db, id, number).first() is some(other_id) {
    fail calls.invalid(
      "{access.entry(db, other_id).name} already has that number.",
      field: "number",
    )
  }
}
