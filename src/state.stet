// What the server saves. Rows are held in memory, and each change is synced to a log on disk before
// the reply is sent. rules.stet has the rules that every change has to follow.
part rules

import time
import server/backend { User }
import server/members
import server/saved_state { Checks, Tx }
import server/store
import ../share/calendar { Animal, Calendar, Findings, Observation, Status, fold, was_found }
import ../share/numbers { number_key }
import ../share/weeks { Week, week_of, weeks_in_year }
import ./records { Bridge, Deed, Event, Job, Look, Plan, Verdict, VisitRequest }
import ./roles { Role }

// A form shows the message that follows each `where`.
pub type UserName = Text
  where not it.is_blank() and it.char_count() <= 100, "Enter a name of up to 100 characters."

pub data BridgeIndexes { number: store.Index<Text> }

pub BridgeIndexes is store.Indexes<Text, Bridge> {
  // A rule keeps these unique. The first release let in both "B 1" and "B1", and with `add_unique`
  // a server that had saved such a pair wouldn't start.
  fn add_keys(edit self, _id: Text, bridge: Bridge) { @number.add(number_key(bridge.number)) }
}

pub data MergeIndexes { kept: store.Index<Text> }

pub MergeIndexes is store.Indexes<Text, Text> {
  fn add_keys(edit self, _duplicate_id: Text, kept_id: Text) { @kept.add(kept_id) }
}

// This has day numbers, since a proof can't follow a walk over dates.
pub data JobIndexes { last_day: store.Index<Int> }

pub JobIndexes is store.Indexes<Text, Job> {
  fn add_keys(edit self, _id: Text, job: Job) {
    @last_day.add(job.start.last_day(job.length).day_number())
  }
}

pub data PlanIndexes { bridge: store.Index<Text> }

pub PlanIndexes is store.Indexes<Text, Plan> {
  fn add_keys(edit self, _id: Text, plan: Plan) { @bridge.add(plan.bridge_id) }
}

// A look's id sorts after those of earlier reports.
pub data LookIndexes { sightings: store.Index<Text> }

pub LookIndexes is store.Indexes<(Text, Text), Look> {
  fn add_keys(edit self, key: (Text, Text), look: Look) {
    if look.found.has_sighting() { @sightings.add(key.1) }
  }
}

type Looks = store.Table<(Text, Text), Look, store.InMemory, LookIndexes>

pub type State {
  // By user id. Show these to others, and not email addresses.
  pub names: store.Table<Text, UserName> = store.Table(),
  pub bridges: store.Table<Text, Bridge, store.InMemory, BridgeIndexes> = store.Table(),  // by id

  // From a merged duplicate's id to that of the bridge that it's now part of. Its reports, jobs,
  // plans and history stay under its own id, since there can be more than one change may write.
  merged_into: store.Table<Text, Text, store.InMemory, MergeIndexes> = store.Table(),

  // By bridge id, and then by an id that sorts after those of earlier events.
  pub history: store.Table<(Text, Text), Event> = store.Table(),

  // By bridge id and then look id. These say where animals roost, so the table is private, and
  // the methods that read it take a User, which a visitor's call doesn't have.
  looks: Looks = store.Table(),

  // By bridge id and week. A merge moves these to the bridge that's kept.
  pub visit_requests: store.Table<(Text, Week), VisitRequest> = store.Table(),
  pub jobs: store.Table<Text, Job, store.InMemory, JobIndexes> = store.Table(),     // by id
  pub plans: store.Table<Text, Plan, store.InMemory, PlanIndexes> = store.Table(),  // by id
}

pub State is store.Tables

pub const database = saved_state.Database<State>.new()

// Users sign in with an email address that they've shown is theirs. Their session is in a cookie.
pub const store_options: saved_state.Options = saved_state.Options {
  members: members.Options {
    token_transport: :cookie,
    names: :confirmed_emails,
    top_role: Role.admin.rank(),  // So that an admin who leaves can be removed by another.
  },
}

// Returns the jobs whose last day is that one or later, with their ids.
pub fn State.jobs_ending_from(self, day_number: Int) -> List<(Text, Job)> {
  claim every (id, job) in result { @jobs.row(id) == job }
  claim every (_, job) in result { job.start.last_day(job.length).day_number() >= day_number }
  claim every id, job in @jobs.contents() {
    if job.start.last_day(job.length) returns last and last.day_number() >= day_number {
      result.has((id, job))
    }
  }

  @jobs.all_by(it => it.last_day).from(day_number).to_list()
}

// ## Merged bridges

// Returns the id that a bridge goes by now, which is its own unless it has been merged.
pub fn State.kept_id(self, bridge_id: Str) -> Text { @merged_into.get(bridge_id) else bridge_id }

pub fn State.is_one_bridge(self, id: Str, other_id: Str) -> Bool {
  @kept_id(id) == @kept_id(other_id)
}

pub fn State.is_merged(self, bridge_id: Str) -> Bool { @merged_into.has(bridge_id) }

// Takes a duplicate off the list. Its id leads to the kept bridge, as do those that led to it.
pub fn State.merge_bridge(edit self, duplicate_id: Str, kept_id: Str) {
  require duplicate_id != kept_id and not @is_merged(duplicate_id) and not @is_merged(kept_id)

  @redirect(duplicate_id, kept_id)
  @move_visits(duplicate_id, kept_id)
  @bridges.remove(duplicate_id)
}

fn State.redirect(edit self, duplicate_id: Str, kept_id: Str) {
  claim identical(self, State { ..old self, merged_into: @merged_into })
  claim every id: Text {
    @merged_into.row(id)
      == if old @is_one_bridge(id, duplicate_id) { some(kept_id) } else { old @merged_into.row(id) }
  }

  ids = @ids_of(duplicate_id)
  for done, id in ids {
    invariant every other: Text {
      @merged_into.row(other)
        == if ids[..done].has(other) { some(kept_id) } else { old @merged_into.row(other) }
    }

    @merged_into.put(id, kept_id)
  }
}

fn State.move_visits(edit self, duplicate_id: Str, kept_id: Str) {
  claim identical(self, State { ..old self, visit_requests: @visit_requests })
  claim duplicate_id == kept_id or @visit_requests.count_under(duplicate_id) == 0

  // Every week that was wanted at either is wanted at the kept bridge.
  claim every id: Text {
    every week: Week {
      @visit_requests.has((id, week))
        == if id == kept_id {
          old @visit_requests.has((id, week)) or old @visit_requests.has((duplicate_id, week))
        } else {
          id != duplicate_id and old @visit_requests.has((id, week))
        }
    }
  }

  for week in 0..weeks_in_year {
    invariant every id: Text {
      every other: Week {
        @visit_requests.has((id, other))
          == if other >= week {
            old @visit_requests.has((id, other))
          } else if id == kept_id {
            old @visit_requests.has((id, other)) or old @visit_requests.has((duplicate_id, other))
          } else {
            id != duplicate_id and old @visit_requests.has((id, other))
          }
      }
    }

    request = @visit_requests.get((duplicate_id, week)) else continue
    @visit_requests.remove((duplicate_id, week))
    if not @visit_requests.has((kept_id, week)) { @visit_requests.put((kept_id, week), request) }
  }
}

// Returns a bridge's id, and those of the duplicates that have been merged into it.
pub fn State.ids_of(self, bridge_id: Str) -> List<Text> {
  claim every id: Text { result.has(id) == @is_one_bridge(id, bridge_id) }

  kept_id = @kept_id(bridge_id)
  if @is_merged(kept_id) {
    panic("a duplicate leads straight to the bridge that was kept")
  }

  [copy kept_id] + @duplicates_of(kept_id)
}

pub fn State.has_duplicates(self, kept_id: Str) -> Bool {
  claim result == any id: Text { @merged_into.row(id) == kept_id }

  not @duplicates_of(kept_id).is_empty()
}

fn State.duplicates_of(self, kept_id: Str) -> List<Text> {
  claim every id: Text { result.has(id) == (@merged_into.row(id) == kept_id) }

  @merged_into.all_with_key(it => it.kept, kept_id).keys()
}

// Returns a bridge's events with their keys, oldest first.
pub fn State.history_of(self, bridge_id: Str) -> List<((Text, Text), Event)> {
  var rows = @ids_of(bridge_id).flat_map(id => @events_under(id))
  rows.sort_by(((key, _)) => key.1[..])
  rows
}

fn State.events_under(self, id: Str) -> List<((Text, Text), Event)> {
  claim every key, event in @history.contents() { key.0 != id or result.has((key, event)) }

  @history.all().under(id).to_list()
}

// Returns a bridge's plans with their ids.
pub fn State.plans_at(self, bridge_id: Str) -> List<(Text, Plan)> {
  claim every (id, plan) in result {
    @plans.row(id) == plan and @is_one_bridge(plan.bridge_id, bridge_id)
  }

  claim every id, plan in @plans.contents() {
    if @is_one_bridge(plan.bridge_id, bridge_id) { result.has((id, plan)) }
  }

  @ids_of(bridge_id).flat_map(id => @plans_under(id))
}

fn State.plans_under(self, bridge_id: Str) -> List<(Text, Plan)> {
  claim every (id, plan) in result { @plans.row(id) == plan and plan.bridge_id == bridge_id }
  claim every id, plan in @plans.contents() {
    plan.bridge_id != bridge_id or result.has((id, plan))
  }

  @plans.all_with_key(it => it.bridge, bridge_id).to_list()
}

pub fn State.has_plans(self, bridge_id: Str) -> Bool {
  claim result == any _, plan in @plans.contents() { @is_one_bridge(plan.bridge_id, bridge_id) }

  not @plans_at(bridge_id).is_empty()
}

// ## The private table

// Returns a bridge's looks with their keys, in the order that they were reported.
pub fn State.looks_at(self, _reader: User, bridge_id: Str) -> List<((Text, Text), Look)> {
  claim @are_looks_at(bridge_id, result)

  var rows = @unsorted_looks(bridge_id)
  rows.sort_by(((key, _)) => key.1[..])
  rows
}

fn State.unsorted_looks(self, bridge_id: Str) -> List<((Text, Text), Look)> {
  claim @are_looks_at(bridge_id, result)

  @ids_of(bridge_id).flat_map(id => @looks_under(id))
}

fn State.looks_under(self, id: Str) -> List<((Text, Text), Look)> {
  claim every (key, look) in result { key.0 == id and @looks.row(key) == look }
  claim every key, look in @looks.contents() { key.0 != id or result.has((key, look)) }

  @looks.all().under(id).to_list()
}

pub fn State.calendar(self, _reader: User, bridge_id: Str) -> Calendar {
  claim every week: Week { result.status(week) == @status_on_record(bridge_id, week) }

  @fold_looks(bridge_id)
}

pub fn State.observations(self, _reader: User, bridge_id: Str) -> List<Observation> {
  @observe_looks(bridge_id)
}

// Returns a page of the looks that found an animal, with their keys, from the latest reported.
pub fn State.sightings(
  self,
  _reader: User,
  cursor: Str,
  hides_imports: Bool,
) -> store.Page<((Text, Text), Look)> {
  latest_first = @looks.all_by(it => it.sightings).reversed()
  latest_first.page(cursor, 25, (key, look) => {
    if hides_imports and look.import_id is not none { none } else { some((copy key, copy look)) }
  })
}

// This needs no User, since it says nothing of what was found.
pub fn State.has_looks(self, bridge_id: Str) -> Bool {
  claim result == any key, _ in @looks.contents() { @is_one_bridge(key.0, bridge_id) }

  @ids_of(bridge_id).any(id => @has_looks_under(id))
}

fn State.has_looks_under(self, id: Str) -> Bool {
  claim result == any key, _ in @looks.contents() { key.0 == id }

  @looks.all().under(id).count() > 0
}

pub fn State.look(self, _reader: User, bridge_id: Str, id: Str) -> Look? {
  @looks.get((bridge_id, id))
}

pub fn State.put_look(edit self, bridge_id: Str, id: Str, take look: Look) {
  @looks.put((bridge_id, id), look)
}

pub fn State.add_look(edit self, bridge_id: Str, id: Str, take look: Look) {
  @looks.insert((bridge_id, id), look)
}

// ## What the saved reports say

pub spec fn State.saved_look(self, key: (Text, Text)) -> Look? { @looks.row(key) }

// Whether these are all of a bridge's looks, and no others.
pub spec fn State.are_looks_at(self, bridge_id: Str, rows: [((Text, Text), Look)]) -> Bool {
  (every (key, look) in rows { @is_one_bridge(key.0, bridge_id) and @looks.row(key) == look })
    and every key, look in @looks.contents() {
      if @is_one_bridge(key.0, bridge_id) { rows.has((key, look)) }
    }
}

// Whether this was reported at this bridge, whatever has been decided about it since.
pub spec fn State.has_report(
  self,
  bridge_id: Str,
  day: time.Date,
  found: Findings,
  note: Str,
) -> Bool {
  any key, look in @looks.contents() {
    @is_one_bridge(key.0, bridge_id)
      and look.day == day
      and look.found == found
      and look.note.trim() == note.trim()
  }
}

// Whether a saved look at this bridge, in this week of any year, counts as that.
pub spec fn State.is_on_record(
  self,
  bridge_id: Str,
  week: Week,
  animal: Animal,
  status: Status,
) -> Bool {
  any key, look in @looks.contents() {
    @is_one_bridge(key.0, bridge_id)
      and week_of(look.day) == week
      and look.counted.of(animal) == status
  }
}

// What the brief says a week is, by every year's reports.
pub spec fn State.status_on_record(self, bridge_id: Str, week: Week) -> Status {
  if any animal: Animal { @is_on_record(bridge_id, week, animal, :occupied) } { return :occupied }
  if every animal: Animal { @is_on_record(bridge_id, week, animal, :empty) } { return :empty }
  :unchecked
}

// Whether each real day of a job, from its first to its last, is in an empty week at its bridge.
pub spec fn State.is_empty_throughout(self, job: Job) -> Bool {
  every day: time.Date {
    if 0 <= job.start.weeks_to(day) < job.length {
      @status_on_record(job.bridge_id, week_of(day)) == :empty
    }
  }
}

// Whether these say just what the bridge's saved looks do.
spec fn State.says_the_same(self, bridge_id: Str, observations: [Observation]) -> Bool {
  every week: Week {
    every animal: Animal {
      every status: Status {
        was_found(observations, week, animal, status)
          == @is_on_record(bridge_id, week, animal, status)
      }
    }
  }
}

fn State.observe_looks(self, bridge_id: Str) -> List<Observation> {
  claim @says_the_same(bridge_id, result)

  @unsorted_looks(bridge_id).map(((_, look)) => look.observation())
}

fn State.fold_looks(self, bridge_id: Str) -> Calendar {
  claim every week: Week { result.status(week) == @status_on_record(bridge_id, week) }

  fold(@observe_looks(bridge_id))
}
