// What has been done to a bridge's entry on the list.
import server/backend { Tx, User }
import ./access
import ./account
import ./bridges { Details }
import ./records { Event }
import ./state { State }

pub type Deed =
  | edited(was: Details, now: Details)
  | merged(duplicate: Details, kept: Details, reason: Text)

pub data PastEvent { key id: Text, deed: Deed, author: Text, at: Moment }

pub fn record(edit db: State, edit tx: Tx, bridge_id: Str, take deed: records.Deed) {
  db.history.insert((bridge_id, tx.new_id()), Event { deed, author_id: tx.user_id, at: tx.now })
}

fn shown(deed: records.Deed) -> Deed {
  match deed {
    :edited(was, now) => :edited(Details(was), Details(now))
    :merged(duplicate, kept, reason) => :merged(Details(duplicate), Details(kept), reason)
  }
}

// Oldest first.
export query at_bridge(_user: User, db: State, bridge_id: Text) -> List<PastEvent> {
  _ = access.bridge(db, bridge_id)
  db.history_of(bridge_id).map((((_, id), event)) => PastEvent {
    id,
    deed: shown(event.deed),
    author: account.name_of(db, event.author_id),
    at: event.at,
  })
}
