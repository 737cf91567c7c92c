// The imports that have added looks to a bridge. An import is just the looks that have its id.
import server/backend { User }
import ./access
import ./account
import ./records { Look }
import ./state { State }

pub data ListedImport { key id: Text, importer: Text, at: Moment, look_count: Int }

fn ListedImport.new(db: State, id: Str, looks: [Look]) -> ListedImport {
  first = looks.first() else panic("an import has a look")
  ListedImport {
    id,
    importer: account.name_of(db, first.reporter_id),
    at: first.reported_at,
    look_count: looks.size,
  }
}

// Oldest first.
export query at_bridge(user: User, db: State, bridge_id: Text) -> List<ListedImport> {
  _ = access.bridge(db, bridge_id)
  var added = Map<Text, List<Look>>()
  for (_, look) in take db.looks_at(user, bridge_id) {
    id = copy look.import_id else continue
    added.get_or_insert(id, []).push(look)
  }

  added.map((id, looks) => ListedImport(db, id, looks))
}
