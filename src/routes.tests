// Plays drawn steps on the server and on a plain model of NOTES.md, which shares no logic with it.
// A server that refused everything would keep every proved rule, but would fail here.
import calls { Edit, ExportCall, Seen }
import extra/data_table { Query }
import server/scenarios { TestClient, kill, start }
import ../share/calendar { Animal, Findings, Status }
import ../share/new_look { NewLook }
import ../share/plan_states { PlanState }
import ../share/surveys { SurveyOption, SurveyVisit }
import ../share/weeks { DatedWeek, Week, date }
import ./bridges { Details, ListedBridge }
import ./helpers/accounts { signed_in }
import ./helpers/clock { set_date }
import ./helpers/office { open_office }
import ./helpers/requests { add_bridge, correcting, reporting, reviewing, undoing }
import ./history
import ./jobs { NewJob }
import ./looks { Report, Verdict }
import ./main { play }
import ./merges { Preview, WeekChange }
import ./records

type Person = bea | ann | admin
type Site = mill | otter | sand

// Three weeks in a row, across the new year. Each has days from two years, at its two ends.
table Slot  | week: Int | first: Str   | last: Str    | next_start: Str {
  christmas | 51        | "2025-12-24" | "2024-12-31" | "2027-12-24"
  new_year  | 0         | "2025-01-01" | "2026-01-07" | "2028-01-01"
  january   | 1         | "2024-01-08" | "2026-01-14" | "2028-01-08"
}

// The model counts weeks from the one that begins on December 24, 2027. So a slot's number is that
// of its next start, and a plan starts 52 later.
table Day       | text: Str    | week_count: Int | is_first_of_week: Bool {
  opening_day   | "2027-03-01" | -43             | false
  years_end     | "2027-12-31" | 0               | false
  years_start   | "2028-01-01" | 1               | true
  a_week_on     | "2028-01-08" | 2               | true
  christmas_eve | "2028-12-24" | 52              | true
  christmas_day | "2028-12-25" | 52              | false
}

fn dated(week_count: Int) -> DatedWeek {
  DatedWeek { year: 2027 + (51 + week_count) / 52, week: (51 + week_count) % 52 }
}

type Weeks = Int where 1 <= it <= 3
type Position = Int where 0 <= it < 8

// Two files that share a row.
type Sheet = early | late

table Sheet.rows(self) -> List<(Slot, Findings)> {
  :early => [(:christmas, Findings { birds: :empty, bats: :empty }), (:new_year, Findings { birds: :empty, bats: :occupied })]
  :late  => [(:new_year, Findings { birds: :empty, bats: :occupied }), (:january, Findings { birds: :occupied })]
}

type Step =
  | report(Person, Site, Slot, is_last_day: Bool, Findings)
  | review(Person, Position, birds: Verdict?, bats: Verdict?)
  | correct(Person, Position, Slot, is_last_day: Bool)
  | schedule(Person, Site, Slot, Weeks)
  | rename(Person, Site)
  | merge(Person, duplicate: Site, kept: Site)
  | import_sheet(Person, Site, Sheet)
  | undo(Person, Position, dismisses_sightings: Bool)
  | save_plan(Person, Site, Slot, Weeks)
  | end_plan(Person, Position, schedules: Bool)
  | ask(Person, Site, Slot, cancels: Bool)
  | move_on(Day)
  | crash

type Steps = List<Step> where it.size <= 32

// Each list has the birds and then the bats.
data ModelLook {
  site: Site,
  week: Int,
  day: Text,
  reporter: Person,
  found: List<Status>,
  stands: List<Bool> = [true, true],
  import_number: Int? = none,
  was_undone: Bool = false,
  corrections: List<(Text, Text, Person)> = [],
}

data ModelJob { site: Site, start: Int, weeks: List<Int> }

// A plan's title is its own, and sorts after those of earlier plans.
data ModelPlan { title: records.Title, job: ModelJob }

// Unlike the server, the model moves everything at a merge. `links` has where each site's id leads,
// and `events` and `imports` have the site of each.
data Model {
  looks: List<ModelLook> = [],
  jobs: List<ModelJob> = [],
  links: List<Site> = [:mill, :otter, :sand],
  events: List<Site> = [],
  imports: List<Site> = [],
  plans: List<ModelPlan> = [],
  requests: List<(Site, Int)> = [],
  today: Day = :opening_day,
}

fn Model.is_listed(self, site: Site) -> Bool { @links[Int(site)] == site }

fn Model.merge(edit self, duplicate: Site, kept: Site) {
  for edit look in @looks {
    if look.site == duplicate { look.site = kept }
  }

  for edit job in @jobs {
    if job.site == duplicate { job.site = kept }
  }

  for edit plan in @plans {
    if plan.job.site == duplicate { plan.job.site = kept }
  }

  for edit request in @requests {
    if request.0 == duplicate { request.0 = kept }
  }

  for edit site in @links {
    if site == duplicate { site = kept }
  }

  for edit site in @events {
    if site == duplicate { site = kept }
  }

  for edit site in @imports {
    if site == duplicate { site = kept }
  }

  @events.push(kept)
}

fn Model.status(self, site: Site, week: Int) -> Status {
  here = @looks.filter(look => look.site == site and look.week == week)
  if here.any(look => [0, 1].any(i => look.stands[i] and look.found[i] == :occupied)) {
    return :occupied
  }

  is_checked = [0, 1].all(i => here.any(look => look.stands[i] and look.found[i] == :empty))
  if is_checked { :empty } else { :unchecked }
}

fn Model.has_passed(self, start: Int) -> Bool {
  start < @today.week_count or (start == @today.week_count and not @today.is_first_of_week)
}

fn Model.weeks_that_are(self, job: ModelJob, status: Status) -> List<Week> {
  job.weeks.filter(week => @status(job.site, week) == status).map(week => Week(week))
}

// Goes through the weeks from this one until the job starts, and visits each unchecked one once.
fn Model.survey(self, job: ModelJob) -> List<SurveyVisit> {
  var left = @weeks_that_are(job, :unchecked), visits = List<SurveyVisit>()
  for week_count in @today.week_count..job.start {
    due = dated(week_count)
    if not left.has(due.week) { continue }
    left.retain(week => week != due.week)
    here = @looks.filter(look => look.site == job.site and look.week == due.week)
    [birds, bats] = [0, 1].map(i => {
      if here.any(look => look.stands[i] and look.found[i] == :empty) {
        Status.empty
      } else {
        :unchecked
      }
    }) else never

    visits.push(SurveyVisit { due, findings: Findings { birds, bats } })
  }

  visits
}

fn Model.state(self, job: ModelJob) -> PlanState {
  (occupied, visits) = (@weeks_that_are(job, :occupied), @survey(job))
  left = @weeks_that_are(job, :unchecked).filter(week => not visits.any(it => it.due.week == week))
  if @has_passed(job.start) { return :missed }
  if not occupied.is_empty() { return :blocked(occupied) }
  if @weeks_that_are(job, :empty).size == job.weeks.size { return :ready }
  if left.is_empty() { :surveying(visits) } else { :late(left, visits) }
}

fn ModelLook.allows(self, person: Person, animal: Int, verdict: Verdict?) -> Bool {
  (found, stands) = (@found[animal], @stands[animal])
  match verdict {
    none => true
    some(:dismiss) => stands and found == :occupied and person == :bea
    some(:withdraw) => stands and found == :empty and (person == :bea or person == @reporter)
    some(:restore) => not stands and person == :bea
  }
}

fn ModelLook.may_be_corrected_by(self, person: Person) -> Bool {
  @import_number is none and (person == :bea or person == @reporter)
}

// Only a refusal with a reason counts as one. A 500 fails the test.
fn is_accepted<T: Owned>(person: TestClient, call: ExportCall<T>) -> Bool {
  _ = person.send(call) catch e {
    expect e.kind is :forbidden | :invalid
    return false
  }

  true
}

type Game { people: List<TestClient>, bridge_ids: List<Text>, model: Model = Model {} }

fn Game.play(edit self, step: Step) {
  match step {
    :report(person, site, slot, is_last_day, findings) => {
      day = if is_last_day { slot.last } else { slot.first }
      call = reporting(@bridge_ids[Int(site)], day, findings.birds, findings.bats)
      found: List<Status> = [findings.birds, findings.bats]
      is_valid = found.any(status => status != :unchecked)
      expect is_accepted(@people[Int(person)], call) == is_valid
      look = ModelLook {
        site: @model.links[Int(site)],
        week: slot.week,
        day,
        reporter: person,
        found,
      }

      if is_valid { @model.looks.push(look) }
    }
    :review(person, position, birds, bats) => {
      (at, report) = @pick_report(position, person)
      look = copy @model.looks[at]
      is_valid = (birds is not none or bats is not none)
        and look.allows(person, 0, birds)
        and look.allows(person, 1, bats)
      expect is_accepted(@people[Int(person)], reviewing(report, birds, bats)) == is_valid
      for animal, verdict in [birds, bats] {
        if is_valid and verdict is not none {
          @model.looks[at].stands[animal] = verdict == :restore
        }
      }
    }
    :schedule(person, site, slot, length) => {
      job = NewJob { title: "Paint", start: date(slot.next_start), length }
      weeks = List.filled_by(length, i => (slot.week + i) % 52)
      kept = @model.links[Int(site)]
      is_valid = person == :bea
        and not @model.has_passed(Int(slot))
        and weeks.all(week => @model.status(kept, week) == :empty)
      call = Server.jobs.schedule(@bridge_ids[Int(site)], job)
      expect is_accepted(@people[Int(person)], call) == is_valid
      if is_valid {
        @model.jobs.push(ModelJob { site: kept, start: Int(slot), weeks })
      }
    }
    :correct(person, position, slot, is_last_day) => @correct(person, position, slot, is_last_day)
    :rename(person, site) => @rename(person, site)
    :merge(person, duplicate, kept) => @merge(person, duplicate, kept)
    :import_sheet(person, site, sheet) => @import_sheet(person, site, sheet)
    :undo(person, position, dismisses_sightings) => @undo(person, position, dismisses_sightings)
    :save_plan(person, site, slot, length) => @save_plan(person, site, slot, length)
    :end_plan(person, position, schedules) => @end_plan(person, position, schedules)
    :ask(person, site, slot, cancels) => @ask(person, site, slot, cancels)
    :move_on(day) => if Int(day) > Int(@model.today) {
      set_date(day.text)
      @model.today = day
      @people = Person.all.map(person => signed_in(person.name))
    }
    :crash => {
      kill()
      start([])
    }
  }
}

// Returns a look's place in the model, and its report as that person sees it. Positions count from
// the latest looks, which are the drawn ones.
fn Game.pick_report(self, position: Position, person: Person) -> (Int, Report) {
  at = @model.looks.size - 1 - position % @model.looks.size
  site = @model.looks[at].site
  reports = @people[Int(person)].send(Server.looks.at_bridge(@bridge_ids[Int(site)]))
  (at, reports[@model.looks[..at].count(it => it.site == site)])
}

fn Game.correct(edit self, person: Person, position: Position, slot: Slot, is_last_day: Bool) {
  (at, report) = @pick_report(position, person)
  look = copy @model.looks[at]
  day = if is_last_day { slot.last } else { slot.first }
  closes_its_week = [0, 1].any(i => look.stands[i] and look.found[i] == :occupied)
  is_valid = look.may_be_corrected_by(person)
    and day != look.day
    and (person == :bea or slot.week == look.week or not closes_its_week)
  expect report.may_correct == look.may_be_corrected_by(person)
  expect is_accepted(@people[Int(person)], correcting(report, day)) == is_valid
  if not is_valid { return }
  @model.looks[at] = ModelLook { ..look, day, week: slot.week }
  @model.looks[at].corrections.push((look.day, day, person))
}

fn Game.entry(self, site: Site) -> ListedBridge {
  id = @bridge_ids[Int(site)]
  ListedBridge { id, details: @people[0].send(Server.bridges.details(id)) }
}

fn Game.rename(edit self, person: Person, site: Site) {
  ListedBridge { id, details } = @entry(site)
  call = Server.bridges.update(id, Edit.of(details, Details { ..details, name: "{details.name}s" }))
  is_reported = @model.looks.any(look => look.site == site)
  is_valid = @model.is_listed(site) and (person == :bea or (person == :admin and not is_reported))
  expect is_accepted(@people[Int(person)], call) == is_valid
  if is_valid { @model.events.push(site) }
}

// The server only merges if its own preview is the one that the model has worked out.
fn Game.merge(edit self, person: Person, duplicate: Site, kept: Site) {
  var merged = copy @model
  merged.merge(duplicate, kept)
  weeks = List.filled_by(52, week => {
    WeekChange { week, was: @model.status(kept, week), now: merged.status(kept, week) }
  })

  changes = weeks.filter(it => it.was != it.now)
  seen = Seen.of(Preview { kept: @entry(kept), duplicate: @entry(duplicate), changes })
  is_valid =
    person == :bea and duplicate != kept and @model.is_listed(duplicate) and @model.is_listed(kept)
  expect is_accepted(@people[Int(person)], Server.merges.merge(seen, "Listed twice")) == is_valid
  if is_valid { @model = merged }
}

fn Game.import_sheet(edit self, person: Person, site: Site, sheet: Sheet) {
  past = sheet.rows().map(((slot, found)) => {
    NewLook { day: date(slot.last), birds: found.birds, bats: found.bats }
  })

  call = Server.looks.add_past(@bridge_ids[Int(site)], past)
  expect is_accepted(@people[Int(person)], call) == (person == :bea)
  if person != :bea { return }

  (kept, import_number) = (@model.links[Int(site)], @model.imports.size)
  for (slot, findings) in sheet.rows() {
    found: List<Status> = [findings.birds, findings.bats]
    is_repeat = @model.looks.any(look => {
      look.site == kept and look.day == slot.last and look.found == found and not look.was_undone
    })

    if is_repeat { continue }
    @model.looks.push(ModelLook {
      site: kept,
      week: slot.week,
      day: slot.last,
      reporter: :bea,
      found,
      import_number,
    })
  }

  if @model.looks.any(look => look.import_number == import_number) { @model.imports.push(kept) }
}

fn Game.undo(edit self, person: Person, position: Position, dismisses_sightings: Bool) {
  number = position % @model.imports.size
  site = @model.imports[number]
  var undone = copy @model
  for edit look in undone.looks {
    for animal in 0..2 {
      is_taken =
        look.found[animal] == :empty or (look.found[animal] == :occupied and dismisses_sightings)
      if look.import_number == number and look.stands[animal] and is_taken {
        look.stands[animal] = false
        look.was_undone = true
      }
    }
  }

  id = copy @bridge_ids[Int(site)]
  listed = @people[0].send(Server.imports.at_bridge(id))
  call = undoing(id, listed[@model.imports[..number].count(it => it == site)], dismisses_sightings)
  is_valid = person == :bea and undone != @model
  expect is_accepted(@people[Int(person)], call) == is_valid
  if is_valid { @model = undone }
}

// The server only saves a plan if its own visits are the ones that the model has worked out.
fn Game.save_plan(edit self, person: Person, site: Site, slot: Slot, length: Weeks) {
  weeks = List.filled_by(length, i => (slot.week + i) % 52)
  job = ModelJob { site: @model.links[Int(site)], start: 52 + Int(slot), weeks }
  option = SurveyOption { start: dated(job.start), length, visits: @model.survey(job) }
  title = records.Title("{@model.plans.last()?.title else ""}I")
  is_valid = person == :bea and @model.state(job) is :surveying(_)
  call = Server.plans.save(@bridge_ids[Int(site)], Seen.of(option), title)
  expect is_accepted(@people[Int(person)], call) == is_valid
  if is_valid { @model.plans.push(ModelPlan { title, job }) }
}

fn Game.end_plan(edit self, person: Person, position: Position, schedules: Bool) {
  if @model.plans.is_empty() { return }
  at = position % @model.plans.size
  ModelPlan { title, job } = copy @model.plans[at]
  listed = @people[0].send(Server.plans.list(none))
  id = copy (listed.first_where(it => it.title == title) else never).id
  call = if schedules { Server.plans.schedule(id) } else { Server.plans.cancel(id) }
  is_valid = person == :bea and (not schedules or @model.state(job) is :ready)
  expect is_accepted(@people[Int(person)], call) == is_valid
  if is_valid { _ = @model.plans.remove(at) }
  if is_valid and schedules { @model.jobs.push(job) }
}

fn Game.ask(edit self, person: Person, site: Site, slot: Slot, cancels: Bool) {
  (id, week, kept) = (copy @bridge_ids[Int(site)], Week(slot.week), @model.links[Int(site)])
  call = if cancels { Server.visits.remove(id, week) } else { Server.visits.ask(id, week) }
  is_valid = person == :bea and (cancels or @model.status(kept, week) == :unchecked)
  expect is_accepted(@people[Int(person)], call) == is_valid
  if is_valid { @model.requests.retain(it => it != (kept, slot.week)) }
  if is_valid and not cancels { @model.requests.push((kept, slot.week)) }
}

fn Game.compare_plans(self) {
  plans = @model.plans.map(plan => (plan, @model.state(plan.job)))
  listed = @people[1].send(Server.plans.list(none))
  expect listed.map(it => (Text(it.title), it.bridge_id, it.start, Int(it.length), it.state))
    == plans.sorted_by(it => it.0.job.start).map(((plan, state)) => {
      (
        Text(plan.title),
        @bridge_ids[Int(plan.job.site)],
        dated(plan.job.start),
        Int(plan.job.weeks.size),
        state,
      )
    })

  expect @people[1].send(Server.plans.flagged_count())
    == plans.count(((_, state)) => state is not :ready | :surveying(_))

  var expected = List<(Text, Int, Bool, List<Text>)>()
  for site in Site.all {
    for week in 0..52 {
      wanting = plans.filter(((plan, state)) => {
        plan.job.site == site
          and state is :surveying(visits) | :late(_, visits)
          and visits.any(it => it.due.week == week)
      })

      is_asked = @model.requests.has((site, week))
      if is_asked or not wanting.is_empty() {
        expected.push((@bridge_ids[Int(site)], week, is_asked, wanting.map(it => Text(it.0.title))))
      }
    }
  }

  expect expected == @people[1].send(Server.visits.list()).map(it => {
    (it.bridge_id, Int(it.week), it.is_asked_by_hand, it.plan_titles.sorted())
  })
}

fn Game.compare(self) {
  overviews = @people[1].send(Server.bridges.list(Query {})).rows
  sites = Site.all.filter(site => @model.is_listed(site))
  expect overviews.map(it => it.id) == sites.map(site => @bridge_ids[Int(site)])
  for row, site in sites {
    (id, calendar) = (overviews[row].id, overviews[row].calendar)
    expect every week in 0..52 { calendar.status(week) == @model.status(site, week) }

    reports = @people[1].send(Server.looks.at_bridge(id))
    expect reports.map(
      it => ("{it.day}", Animal.all.map(animal => it.counted.of(animal) == it.found.of(animal)))
    ) == @model.looks.filter(look => look.site == site).map(look => (look.day, look.stands))
    expect reports.map(
      report => report.corrections.map(it => "{it.from} {it.to} {it.corrector.lower_ascii()}")
    )
      == @model.looks.filter(look => look.site == site).map(look => {
        look.corrections.map(((from, to, person)) => "{from} {to} {person.name}")
      })

    expect @people[1].send(Server.history.at_bridge(id)).size
      == @model.events.count(it => it == site)

    unfinished = @model.jobs.filter(job => job.start + job.weeks.size > @model.today.week_count)
    listed = @people[1].send(Server.jobs.unfinished(id))
    clashes =
      listed.map(job => (Int(job.start.week), Int(job.length), job.clashes.map(it => Int(it.week))))
    expected = unfinished.filter(job => job.site == site).map(job => {
      (job.weeks[0], job.weeks.size, job.weeks.filter(week => @model.status(site, week) != :empty))
    })

    expect clashes.sorted() == expected.sorted()
  }
}

// Drawn steps would seldom get as far as a job, a restoration, a correction, an undo or a plan
// that's ready, so every game begins with these.
const opening_steps: List<Step> = [
  :report(:ann, :mill, :christmas, true, Findings { birds: :empty, bats: :empty }),
  :report(:admin, :mill, :new_year, false, Findings { birds: :empty, bats: :empty }),
  :report(:ann, :mill, :january, true, Findings { birds: :empty, bats: :empty }),
  :schedule(:bea, :mill, :christmas, 3),
  :report(:ann, :mill, :new_year, true, Findings { birds: :occupied, bats: :empty }),
  :correct(:ann, 0, :january, false),
  :correct(:ann, 0, :new_year, false),
  :correct(:bea, 0, :january, false),
  :correct(:bea, 0, :new_year, true),
  :review(:bea, 0, some(:dismiss), some(:withdraw)),
  :import_sheet(:bea, :otter, :early),
  :import_sheet(:bea, :mill, :early),
  :undo(:bea, 0, false),
  :save_plan(:bea, :sand, :christmas, 3),
  :save_plan(:bea, :otter, :january, 1),
  :report(:ann, :otter, :january, false, Findings { birds: :empty, bats: :empty }),
  :ask(:bea, :sand, :new_year, false),
]

test "the server accepts, refuses and shows just what a plain model does" (steps: Steps)
    with scenarios {
  set_time_limit(120s)
  play(() => {
    office = open_office()
    var game = Game {
      people: [copy office.bea, copy office.ann, signed_in("admin")],
      bridge_ids: [
        copy office.bridge_id,
        add_bridge(office.bea, "Otter Run", "B-2"),
        add_bridge(office.bea, "Sand Fork", "B-3"),
      ],
    }

    for step in opening_steps + steps {
      game.play(step)
      game.compare()
      game.compare_plans()
    }
  })
}
