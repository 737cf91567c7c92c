// Plays drawn steps on the server and on a plain model of NOTES.md, which shares no logic with it.
// A server that refused everything would keep every proved rule, but would fail here.
import calls { Edit, ExportCall, Seen }
import extra/data_table { Query }
import server/scenarios { TestClient, kill, start }
import ../share/calendar { Animal, Findings, Status }
import ../share/weeks { date }
import ./account { signed_in }
import ./bridges { Details, ListedBridge, add_bridge }
import ./history
import ./imports { undoing }
import ./jobs { NewJob }
import ./looks { NewLook, Verdict, open_office, reporting }
import ./main { play }
import ./merges { Preview, WeekChange }
import ./reviews { reviewing }

type Person = bea | ann | admin
type Site = mill | otter | sand

// Three weeks in a row, across the new year. Each has days from two years, at its two ends.
table Slot  | week: Int | first: Str   | last: Str    | next_start: Str {
  christmas | 51        | "2025-12-24" | "2024-12-31" | "2027-12-24"
  new_year  | 0         | "2025-01-01" | "2026-01-07" | "2028-01-01"
  january   | 1         | "2024-01-08" | "2026-01-14" | "2028-01-08"
}

type Weeks = Int where 1 <= it <= 3
type Position = Int where 0 <= it < 8

// Two files that share a row.
type Sheet = early | late

table Sheet.rows(self) -> List<(Slot, Findings)> {
  :early => [(:christmas, Findings { birds: :empty, bats: :empty }), (:new_year, Findings { birds: :empty, bats: :occupied })]
  :late  => [(:new_year, Findings { birds: :empty, bats: :occupied }), (:january, Findings { birds: :occupied })]
}

type Step =
  | report(Person, Site, Slot, is_last_day: Bool, Findings)
  | review(Person, Position, birds: Verdict?, bats: Verdict?)
  | schedule(Person, Site, Slot, Weeks)
  | rename(Person, Site)
  | merge(Person, duplicate: Site, kept: Site)
  | import_sheet(Person, Site, Sheet)
  | undo(Person, Position, dismisses_sightings: Bool)
  | crash

type Steps = List<Step> where it.size <= 24

// Each list has the birds and then the bats.
data ModelLook {
  site: Site,
  week: Int,
  day: Text,
  reporter: Person,
  found: List<Status>,
  stands: List<Bool> = [true, true],
  import_number: Int? = none,
  was_undone: Bool = false,
}

data ModelJob { site: Site, weeks: List<Int> }

// Unlike the server, the model moves everything at a merge. `links` has where each site's id leads,
// and `events` and `imports` have the site of each.
data Model {
  looks: List<ModelLook> = [],
  jobs: List<ModelJob> = [],
  links: List<Site> = [:mill, :otter, :sand],
  events: List<Site> = [],
  imports: List<Site> = [],
}

fn Model.is_listed(self, site: Site) -> Bool { @links[Int(site)] == site }

fn Model.merge(edit self, duplicate: Site, kept: Site) {
  for edit look in @looks {
    if look.site == duplicate { look.site = kept }
  }

  for edit job in @jobs {
    if job.site == duplicate { job.site = kept }
  }

  for edit site in @links {
    if site == duplicate { site = kept }
  }

  for edit site in @events {
    if site == duplicate { site = kept }
  }

  for edit site in @imports {
    if site == duplicate { site = kept }
  }

  @events.push(kept)
}

fn Model.status(self, site: Site, week: Int) -> Status {
  here = @looks.filter(look => look.site == site and look.week == week)
  if here.any(look => [0, 1].any(i => look.stands[i] and look.found[i] == :occupied)) {
    return :occupied
  }

  is_checked = [0, 1].all(i => here.any(look => look.stands[i] and look.found[i] == :empty))
  if is_checked { :empty } else { :unchecked }
}

fn ModelLook.allows(self, person: Person, animal: Int, verdict: Verdict?) -> Bool {
  (found, stands) = (@found[animal], @stands[animal])
  match verdict {
    none => true
    some(:dismiss) => stands and found == :occupied and person == :bea
    some(:withdraw) => stands and found == :empty and (person == :bea or person == @reporter)
    some(:restore) => not stands and person == :bea
  }
}

// Only a refusal with a reason counts as one. A 500 fails the test.
fn is_accepted<T: Owned>(person: TestClient, call: ExportCall<T>) -> Bool {
  _ = person.send(call) catch e {
    expect e.kind is :forbidden | :invalid
    return false
  }

  true
}

type Game { people: List<TestClient>, bridge_ids: List<Text>, model: Model = Model {} }

fn Game.play(edit self, step: Step) {
  match step {
    :report(person, site, slot, is_last_day, findings) => {
      day = if is_last_day { slot.last } else { slot.first }
      call = reporting(@bridge_ids[Int(site)], day, findings.birds, findings.bats)
      found: List<Status> = [findings.birds, findings.bats]
      is_valid = found.any(status => status != :unchecked)
      expect is_accepted(@people[Int(person)], call) == is_valid
      look = ModelLook {
        site: @model.links[Int(site)],
        week: slot.week,
        day,
        reporter: person,
        found,
      }

      if is_valid { @model.looks.push(look) }
    }
    :review(person, position, birds, bats) => {
      // Reviews go to the latest looks, which are the drawn ones.
      at = @model.looks.size - 1 - position % @model.looks.size
      look = copy @model.looks[at]
      reports = @people[0].send(Server.looks.at_bridge(@bridge_ids[Int(look.site)]))
      report = reports[@model.looks[..at].count(it => it.site == look.site)]
      is_valid = (birds is not none or bats is not none)
        and look.allows(person, 0, birds)
        and look.allows(person, 1, bats)
      expect is_accepted(@people[Int(person)], reviewing(report, birds, bats)) == is_valid
      for animal, verdict in [birds, bats] {
        if is_valid and verdict is not none {
          @model.looks[at].stands[animal] = verdict == :restore
        }
      }
    }
    :schedule(person, site, slot, length) => {
      job = NewJob { title: "Paint", start: date(slot.next_start), length }
      weeks = List.filled_by(length, i => (slot.week + i) % 52)
      kept = @model.links[Int(site)]
      is_valid = person == :bea and weeks.all(week => @model.status(kept, week) == :empty)
      call = Server.jobs.schedule(@bridge_ids[Int(site)], job)
      expect is_accepted(@people[Int(person)], call) == is_valid
      if is_valid { @model.jobs.push(ModelJob { site: kept, weeks }) }
    }
    :rename(person, site) => @rename(person, site)
    :merge(person, duplicate, kept) => @merge(person, duplicate, kept)
    :import_sheet(person, site, sheet) => @import_sheet(person, site, sheet)
    :undo(person, position, dismisses_sightings) => @undo(person, position, dismisses_sightings)
    :crash => {
      kill()
      start([])
    }
  }
}

fn Game.entry(self, site: Site) -> ListedBridge {
  id = @bridge_ids[Int(site)]
  ListedBridge { id, details: @people[0].send(Server.bridges.details(id)) }
}

fn Game.rename(edit self, person: Person, site: Site) {
  ListedBridge { id, details } = @entry(site)
  call = Server.bridges.update(id, Edit.of(details, Details { ..details, name: "{details.name}s" }))
  is_reported = @model.looks.any(look => look.site == site)
  is_valid = @model.is_listed(site) and (person == :bea or (person == :admin and not is_reported))
  expect is_accepted(@people[Int(person)], call) == is_valid
  if is_valid { @model.events.push(site) }
}

// The server only merges if its own preview is the one that the model has worked out.
fn Game.merge(edit self, person: Person, duplicate: Site, kept: Site) {
  var merged = copy @model
  merged.merge(duplicate, kept)
  weeks = List.filled_by(52, week => {
    WeekChange { week, was: @model.status(kept, week), now: merged.status(kept, week) }
  })

  changes = weeks.filter(it => it.was != it.now)
  seen = Seen.of(Preview { kept: @entry(kept), duplicate: @entry(duplicate), changes })
  is_valid =
    person == :bea and duplicate != kept and @model.is_listed(duplicate) and @model.is_listed(kept)
  expect is_accepted(@people[Int(person)], Server.merges.merge(seen, "Listed twice")) == is_valid
  if is_valid { @model = merged }
}

fn Game.import_sheet(edit self, person: Person, site: Site, sheet: Sheet) {
  past = sheet.rows().map(((slot, found)) => {
    NewLook { day: date(slot.last), birds: found.birds, bats: found.bats }
  })

  call = Server.looks.add_past(@bridge_ids[Int(site)], past)
  expect is_accepted(@people[Int(person)], call) == (person == :bea)
  if person != :bea { return }

  (kept, import_number) = (@model.links[Int(site)], @model.imports.size)
  for (slot, findings) in sheet.rows() {
    found: List<Status> = [findings.birds, findings.bats]
    is_repeat = @model.looks.any(look => {
      look.site == kept and look.day == slot.last and look.found == found and not look.was_undone
    })

    if is_repeat { continue }
    @model.looks.push(ModelLook {
      site: kept,
      week: slot.week,
      day: slot.last,
      reporter: :bea,
      found,
      import_number,
    })
  }

  if @model.looks.any(look => look.import_number == import_number) { @model.imports.push(kept) }
}

fn Game.undo(edit self, person: Person, position: Position, dismisses_sightings: Bool) {
  number = position % @model.imports.size
  site = @model.imports[number]
  var undone = copy @model
  for edit look in undone.looks {
    for animal in 0..2 {
      is_taken =
        look.found[animal] == :empty or (look.found[animal] == :occupied and dismisses_sightings)
      if look.import_number == number and look.stands[animal] and is_taken {
        look.stands[animal] = false
        look.was_undone = true
      }
    }
  }

  id = copy @bridge_ids[Int(site)]
  listed = @people[0].send(Server.imports.at_bridge(id))
  call = undoing(id, listed[@model.imports[..number].count(it => it == site)], dismisses_sightings)
  is_valid = person == :bea and undone != @model
  expect is_accepted(@people[Int(person)], call) == is_valid
  if is_valid { @model = undone }
}

fn Game.compare(self) {
  overviews = @people[1].send(Server.bridges.list(Query {})).rows
  sites = Site.all.filter(site => @model.is_listed(site))
  expect overviews.map(it => it.id) == sites.map(site => @bridge_ids[Int(site)])
  for row, site in sites {
    (id, calendar) = (overviews[row].id, overviews[row].calendar)
    expect every week in 0..52 { calendar.status(week) == @model.status(site, week) }

    reports = @people[1].send(Server.looks.at_bridge(id))
    expect reports.map(
      it => ("{it.day}", Animal.all.map(animal => it.counted.of(animal) == it.found.of(animal)))
    ) == @model.looks.filter(look => look.site == site).map(look => (look.day, look.stands))
    expect @people[1].send(Server.history.at_bridge(id)).size
      == @model.events.count(it => it == site)

    listed = @people[1].send(Server.jobs.unfinished(id))
    clashes =
      listed.map(job => (Int(job.start.week), Int(job.length), job.clashes.map(it => Int(it.week))))
    expected = @model.jobs.filter(job => job.site == site).map(job => {
      (job.weeks[0], job.weeks.size, job.weeks.filter(week => @model.status(site, week) != :empty))
    })

    expect clashes.sorted() == expected.sorted()
  }
}

// Drawn steps would seldom get as far as a job, a restoration or an undo, so every game begins with
// these.
const opening_steps: List<Step> = [
  :report(:ann, :mill, :christmas, true, Findings { birds: :empty, bats: :empty }),
  :report(:admin, :mill, :new_year, false, Findings { birds: :empty, bats: :empty }),
  :report(:ann, :mill, :january, true, Findings { birds: :empty, bats: :empty }),
  :schedule(:bea, :mill, :christmas, 3),
  :report(:ann, :mill, :new_year, true, Findings { birds: :occupied, bats: :empty }),
  :review(:bea, 0, some(:dismiss), some(:withdraw)),
  :import_sheet(:bea, :otter, :early),
  :import_sheet(:bea, :mill, :early),
  :undo(:bea, 0, false),
]

test "the server accepts, refuses and shows just what a plain model does" (steps: Steps)
    with scenarios {
  set_time_limit(120s)
  play(() => {
    office = open_office()
    var game = Game {
      people: [copy office.bea, copy office.ann, signed_in("admin")],
      bridge_ids: [
        copy office.bridge_id,
        add_bridge(office.bea, "Otter Run", "B-2"),
        add_bridge(office.bea, "Sand Fork", "B-3"),
      ],
    }

    for step in opening_steps + steps {
      game.play(step)
      game.compare()
    }
  })
}
