// What the server saves, and the rules that it follows. Rows are held in memory, and each change is
// synced to a log on disk before the reply is sent.
import time
import server/backend { User }
import server/members
import server/saved_state
import server/store
import ../share/calendar { Animal, Calendar, Status, fold, was_found }
import ../share/weeks { Week, week_of }
import ./records { Bridge, Job, Look, VisitRequest, number_key }
import ./roles { Role }

// A form shows the message that follows each `where`.
pub type UserName = Text
  where not it.is_blank() and it.char_count() <= 100, "Enter a name of up to 100 characters."

pub data BridgeIndexes { number: store.Index<Text> }

pub BridgeIndexes is store.Indexes<Text, Bridge> {
  fn add_keys(edit self, _id: Text, bridge: Bridge) {
    @number.add_unique(number_key(bridge.number))
  }
}

pub data JobIndexes { last_day: store.Index<time.Date> }

pub JobIndexes is store.Indexes<Text, Job> {
  fn add_keys(edit self, _id: Text, job: Job) { @last_day.add(job.start.last_day(job.length)) }
}

// A look's id sorts after those of earlier reports.
pub data LookIndexes { sightings: store.Index<Text> }

pub LookIndexes is store.Indexes<(Text, Text), Look> {
  fn add_keys(edit self, key: (Text, Text), look: Look) {
    if look.found.birds == :occupied or look.found.bats == :occupied { @sightings.add(key.1) }
  }
}

type Looks = store.Table<(Text, Text), Look, store.InMemory, LookIndexes>

pub type State {
  // By user id. Show these to others, and not email addresses.
  pub names: store.Table<Text, UserName> = store.Table(),
  pub bridges: store.Table<Text, Bridge, store.InMemory, BridgeIndexes> = store.Table(),  // by id

  // By bridge id and then look id. These say where animals roost, so the table is private, and
  // the methods that read it take a User, which a visitor's call doesn't have.
  looks: Looks = store.Table(),

  // by bridge id and week
  pub visit_requests: store.Table<(Text, Week), VisitRequest> = store.Table(),
  pub jobs: store.Table<Text, Job, store.InMemory, JobIndexes> = store.Table(),  // by id
}

pub State is store.Tables

pub const database = saved_state.Database<State>.new()

// Users sign in with an email address that they've shown is theirs. Their session is in a cookie.
pub const store_options: saved_state.Options = saved_state.Options {
  members: members.Options {
    token_transport: :cookie,
    names: :confirmed_emails,
    top_role: Role.admin.rank(),  // So that an admin who leaves can be removed by another.
  },
}

pub State is saved_state.Stored {
  keeps_members = true
  keeps_jobs = true
  staff_role = Role.biologist.rank()  // The lowest rank for an export that takes `Staff`.

  // This runs after every change, whichever mutation made it. If a rule is broken, nothing is
  // saved.
  fn rules(before: State, after: State, edit tx: saved_state.Tx) {
    State { names, bridges, looks, visit_requests, jobs } = after
    is_office = tx.role >= Role.biologist.rank()
    is_biologist = tx.role == Role.biologist.rank()

    only_own_name = names.all_changes(before.names, (member_id, _, _) => member_id == tx.user_id)
    tx.guard_rule("only the office can set someone else's name", only_own_name or is_office)

    office_keeps_bridges = bridges.all_changes(before.bridges, (_, _, _) => is_office)
    kept_bridges = tx.keeps_rule("only the office can change a bridge", office_keeps_bridges)
    proved require kept_bridges

    is_own = looks.all_new_values(before.looks, look => look.reporter_id, id => id == tx.user_id)
    kept_reporters = tx.keeps_rule("nobody reports in someone else's name", is_own)
    proved require kept_reporters

    // The mutations go by the office's time zone. No zone is a whole day ahead of UTC.
    has_come =
      looks.all_new_values(before.looks, look => look.day, day => day <= time.date(tx.now + 24h))
    tx.guard_rule("nobody reports a day that hasn't come", has_come)

    is_unedited = looks.all_changes(before.looks, (_, old_look, new_look) => {
      look = new_look else return false
      if old_look is some(earlier) { is_review_by(tx.user_id, earlier, look) } else { is_new(look) }
    })

    kept_reports = tx.keeps_rule("a report only changes by a signed review", is_unedited)
    proved require kept_reports

    sightings_stand = looks.all_changes(before.looks, (_, old_look, new_look) => {
      is_biologist or Animal.all.all(animal => {
        old_look?.counted.of(animal) != :occupied or new_look?.counted.of(animal) == :occupied
      })
    })

    kept_sightings = tx.keeps_rule("only the biologist can dismiss a sighting", sightings_stand)
    proved require kept_sightings

    only_withdraws = looks.all_changes(before.looks, (_, old_look, new_look) => {
      (some(earlier), some(look)) = (old_look, new_look) else return true
      is_biologist or (earlier.reporter_id == tx.user_id and restores_nothing(earlier, look))
    })

    kept_reviews = tx.keeps_rule("anyone else can only withdraw their own finding", only_withdraws)
    proved require kept_reviews

    biologist_plans = visit_requests.all_changes(before.visit_requests, (_, _, _) => is_biologist)
      and jobs.all_changes(before.jobs, (_, _, _) => is_biologist)
    kept_plans = tx.keeps_rule("only the biologist plans visits and jobs", biologist_plans)
    proved require kept_plans

    // A sighting that comes later is saved all the same, and the job is then shown as a conflict.
    jobs_fit = jobs.all_changes(before.jobs, (_, _, new_job) => {
      job = new_job else return true
      fold_looks(looks, job.bridge_id).first_obstacle(job.span()) is none
    })

    kept_jobs = tx.keeps_rule("a job is only scheduled in empty weeks", jobs_fit)
    proved require kept_jobs
  }

  fn invariants(before: State, after: State, edit checks: saved_state.Checks) {
    State { bridges, looks, .. } = after

    has_bridge = looks.all_changes(before.looks, (key, old_look, _) => {
      old_look is not none or bridges.has(key.0)
    })

    kept_has_bridge = checks.keeps_rule("a report is about a bridge on the list", has_bridge)
    proved require kept_has_bridge

    is_unreported =
      bridges.all_changes(before.bridges, (id, _, _) => bridges.has(id) or not after.has_looks(id))
    kept_reported = checks.keeps_rule("a bridge that has reports is never removed", is_unreported)
    proved require kept_reported
  }
}

fn is_new(look: Look) -> Bool { look.counted == look.found and look.reviews.is_empty() }

// Whether `look` is `earlier` with one more review, and with no other change but to what's counted.
fn is_review_by(user_id: Str, earlier: Look, look: Look) -> Bool {
  review = look.reviews.last() else return false
  review.reviewer_id == user_id
    and look.reviews[..look.reviews.size - 1] == earlier.reviews[..]
    and (look.day, look.found, look.reported_at)
      == (earlier.day, earlier.found, earlier.reported_at)
    and look.note == earlier.note
    and look.reporter_id == earlier.reporter_id
}

fn restores_nothing(earlier: Look, look: Look) -> Bool {
  Animal.all.all(animal => {
    earlier.counted.of(animal) != :unchecked or look.counted.of(animal) == :unchecked
  })
}

// ## The private table

// Returns a bridge's looks by their ids, in the order that they were reported.
pub fn State.looks_at(self, _reader: User, bridge_id: Str) -> List<(Text, Look)> {
  @looks.all().under(bridge_id).map(row => (row.key().1, row.value()))
}

pub fn State.calendar(self, _reader: User, bridge_id: Str) -> Calendar {
  fold_looks(@looks, bridge_id)
}

// Whether a saved look at this bridge, in this week of any year, counts as that.
spec fn is_on_record(
  looks: Looks,
  bridge_id: Str,
  week: Week,
  animal: Animal,
  status: Status,
) -> Bool {
  any key, look in looks.contents() {
    key.0 == bridge_id and week_of(look.day) == week and look.counted.of(animal) == status
  }
}

fn fold_looks(looks: Looks, bridge_id: Str) -> Calendar {
  claim every week: Week {
    (result.status(week) == :empty) == every animal: Animal {
      is_on_record(looks, bridge_id, week, animal, :empty)
        and not is_on_record(looks, bridge_id, week, animal, :occupied)
    }
  }

  rows = looks.all().under(bridge_id).to_list()
  observations = rows.map(((_, look)) => look.observation())
  prove every (key, look) in rows { key.0 == bridge_id and looks.row(key) == look }
  prove every week: Week {
    every animal: Animal {
      every status: Status {
        was_found(observations, week, animal, status)
          == is_on_record(looks, bridge_id, week, animal, status)
      }
    }
  }

  fold(observations)
}

// Returns a page of the looks that found an animal, with their keys, from the latest reported.
pub fn State.sightings(self, _reader: User, cursor: Str) -> store.Page<((Text, Text), Look)> {
  latest_first = @looks.all_by(it => it.sightings).reversed()
  latest_first.page(cursor, 25, (key, look) => some((copy key, copy look)))
}

pub fn State.has_looks(self, bridge_id: Str) -> Bool { @looks.count_under(bridge_id) > 0 }

pub fn State.look(self, _reader: User, bridge_id: Str, id: Str) -> Look? {
  @looks.get((bridge_id, id))
}

pub fn State.put_look(edit self, bridge_id: Str, id: Str, take look: Look) {
  @looks.put((bridge_id, id), look)
}

pub fn State.add_look(edit self, bridge_id: Str, id: Str, take look: Look) {
  @looks.insert((bridge_id, id), look)
}
