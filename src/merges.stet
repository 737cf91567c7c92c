// Putting right a bridge that's listed twice.
import calls { Seen }
import server/backend { Tx, User }
import ../share/calendar { Animal, Calendar, Status, fold, was_found }
import ../share/weeks { Week, weeks_in_year }
import ./access
import ./bridges { ListedBridge }
import ./history
import ./records { Reason }
import ./state { State }

pub data WeekChange { key week: Week, was: Status, now: Status }

// What the biologist sees before she merges. `changes` are to the kept bridge's calendar.
pub data Preview { kept: ListedBridge, duplicate: ListedBridge, changes: List<WeekChange> }

// What a week is by both bridges' reports together.
spec fn status_together(db: State, id: Str, other_id: Str, week: Week) -> Status {
  if any animal: Animal { is_at_either(db, id, other_id, week, animal, :occupied) } {
    return :occupied
  }

  if every animal: Animal { is_at_either(db, id, other_id, week, animal, :empty) } { return :empty }
  :unchecked
}

spec fn is_at_either(
  db: State,
  id: Str,
  other_id: Str,
  week: Week,
  animal: Animal,
  status: Status,
) -> Bool {
  db.is_on_record(id, week, animal, status) or db.is_on_record(other_id, week, animal, status)
}

export query preview(user: User, db: State, kept_id: Text, duplicate_id: Text) -> Preview {
  claim if succeeds {
    every change: WeekChange {
      result.changes.has(change)
        == (change.was != change.now
          and change.was == db.status_on_record(kept_id, change.week)
          and change.now == status_together(db, kept_id, duplicate_id, change.week))
    }
  }

  preview_of(db, user, kept_id, duplicate_id)
}

fn preview_of(db: State, user: User, kept_id: Str, duplicate_id: Str) -> Preview {
  (kept, duplicate) = (ListedBridge(db, kept_id), ListedBridge(db, duplicate_id))
  if kept_id == duplicate_id { fail calls.invalid("A bridge can't be merged into itself.") }

  (apart, together) = (db.calendar(user, kept_id), pooled(db, user, kept_id, duplicate_id))
  weeks = List.filled_by(weeks_in_year, week => {
    WeekChange { week, was: apart.status(week), now: together.status(week) }
  })

  Preview { kept, duplicate, changes: weeks.filter(it => it.was != it.now) }
}

fn pooled(db: State, user: User, id: Str, other_id: Str) -> Calendar {
  claim every week: Week {
    result.status(week) == status_together(db, id, other_id, week)
  }

  both = db.observations(user, id) + db.observations(user, other_id)
  prove every week: Week {
    every animal: Animal {
      every status: Status {
        was_found(both, week, animal, status)
          == is_at_either(db, id, other_id, week, animal, status)
      }
    }
  }

  fold(both)
}

export mutation merge(
  user: User,
  edit db: State,
  edit tx: Tx,
  seen: Seen<Preview>,
  reason: Reason,
) {
  spec kept_id = seen.value.kept.id
  spec duplicate_id = seen.value.duplicate.id

  // Nothing is lost, and no other bridge's calendar changes.
  claim if succeeds {
    every id: Text {
      every week: Week {
        db.status_on_record(id, week)
          == if old db.is_one_bridge(id, kept_id) or old db.is_one_bridge(id, duplicate_id) {
            status_together(old db, kept_id, duplicate_id, week)
          } else {
            old db.status_on_record(id, week)
          }
      }
    }
  }

  access.permit(tx, :merge_bridges)
  Preview { kept, duplicate, .. } = seen.value
  seen.check_unchanged(preview_of(db, user, kept.id, duplicate.id))
  deed = records.Deed.merged(access.entry(db, duplicate.id), access.entry(db, kept.id), reason)
  db.merge_bridge(duplicate.id, kept.id)
  history.record(edit db, edit tx, duplicate.id, deed)

  // These are what the rules on merges ask, and then why each calendar is as claimed.
  prove every id: Text {
    if db.is_merged(id) and not old db.is_merged(id) { id == duplicate_id }
  }

  prove every id: Text {
    if old db.is_merged(id) {
      db.is_merged(id)
        and db.kept_id(id)
          == if old db.kept_id(id) == duplicate_id { kept_id } else { old db.kept_id(id) }
    }
  }

  prove not db.is_merged(kept_id)
    and not db.bridges.has(duplicate_id)
    and db.kept_id(duplicate_id) == kept_id
  prove not db.has_duplicates(duplicate_id)
  prove state.records_merge(old db, db, duplicate_id, kept_id)
  prove every id: Text {
    every week: Week {
      every animal: Animal {
        every status: Status {
          db.is_on_record(id, week, animal, status)
            == if old db.is_one_bridge(id, kept_id) or old db.is_one_bridge(id, duplicate_id) {
              is_at_either(old db, kept_id, duplicate_id, week, animal, status)
            } else {
              old db.is_on_record(id, week, animal, status)
            }
        }
      }
    }
  }
}
