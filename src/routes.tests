// Plays drawn steps on the server and on a plain model of NOTES.md, which shares no logic with it.
// A server that refused everything would keep every proved rule, but would fail here.
import calls { ExportCall }
import extra/data_table { Query }
import server/scenarios { TestClient, kill, start }
import ../share/calendar { Findings, Status }
import ../share/weeks { date }
import ./account { signed_in }
import ./bridges { add_bridge }
import ./jobs { NewJob }
import ./looks { Verdict, open_office, reporting }
import ./main { play }
import ./reviews { reviewing }

type Person = bea | ann | admin
type Site = mill | otter

// Three weeks in a row, across the new year. Each has days from two years, at its two ends.
table Slot  | week: Int | first: Str   | last: Str    | next_start: Str {
  christmas | 51        | "2025-12-24" | "2024-12-31" | "2027-12-24"
  new_year  | 0         | "2025-01-01" | "2026-01-07" | "2028-01-01"
  january   | 1         | "2024-01-08" | "2026-01-14" | "2028-01-08"
}

type Weeks = Int where 1 <= it <= 3
type Position = Int where 0 <= it < 8

type Step =
  | report(Person, Site, Slot, is_last_day: Bool, Findings)
  | review(Person, Position, birds: Verdict?, bats: Verdict?)
  | schedule(Person, Site, Slot, Weeks)
  | crash

type Steps = List<Step> where it.size <= 24

// Each list has the birds and then the bats.
data ModelLook { site: Site, week: Int, reporter: Person, found: List<Status>, stands: List<Bool> }
data ModelJob { site: Site, weeks: List<Int> }
data Model { looks: List<ModelLook> = [], jobs: List<ModelJob> = [] }

fn Model.status(self, site: Site, week: Int) -> Status {
  here = @looks.filter(look => look.site == site and look.week == week)
  if here.any(look => [0, 1].any(i => look.stands[i] and look.found[i] == :occupied)) {
    return :occupied
  }

  is_checked = [0, 1].all(i => here.any(look => look.stands[i] and look.found[i] == :empty))
  if is_checked { :empty } else { :unchecked }
}

fn ModelLook.allows(self, person: Person, animal: Int, verdict: Verdict?) -> Bool {
  (found, stands) = (@found[animal], @stands[animal])
  match verdict {
    none => true
    some(:dismiss) => stands and found == :occupied and person == :bea
    some(:withdraw) => stands and found == :empty and (person == :bea or person == @reporter)
    some(:restore) => not stands and person == :bea
  }
}

// Only a refusal with a reason counts as one. A 500 fails the test.
fn is_accepted(person: TestClient, call: ExportCall<()>) -> Bool {
  person.send(call) catch e {
    expect e.kind is :forbidden | :invalid
    return false
  }

  true
}

type Game { people: List<TestClient>, bridge_ids: List<Text>, model: Model = Model {} }

fn Game.play(edit self, step: Step) {
  match step {
    :report(person, site, slot, is_last_day, findings) => {
      day = if is_last_day { slot.last } else { slot.first }
      call = reporting(@bridge_ids[Int(site)], day, findings.birds, findings.bats)
      found: List<Status> = [findings.birds, findings.bats]
      is_valid = found.any(status => status != :unchecked)
      expect is_accepted(@people[Int(person)], call) == is_valid
      look = ModelLook { site, week: slot.week, reporter: person, found, stands: [true, true] }
      if is_valid { @model.looks.push(look) }
    }
    :review(person, position, birds, bats) => {
      // Reviews go to the latest looks, which are the drawn ones.
      at = @model.looks.size - 1 - position % @model.looks.size
      look = copy @model.looks[at]
      reports = @people[0].send(Server.looks.at_bridge(@bridge_ids[Int(look.site)]))
      report = reports[@model.looks[..at].count(it => it.site == look.site)]
      is_valid = (birds is not none or bats is not none)
        and look.allows(person, 0, birds)
        and look.allows(person, 1, bats)
      expect is_accepted(@people[Int(person)], reviewing(report, birds, bats)) == is_valid
      for animal, verdict in [birds, bats] {
        if is_valid and verdict is not none {
          @model.looks[at].stands[animal] = verdict == :restore
        }
      }
    }
    :schedule(person, site, slot, length) => {
      job = NewJob { title: "Paint", start: date(slot.next_start), length }
      weeks = List.filled_by(length, i => (slot.week + i) % 52)
      is_valid = person == :bea and weeks.all(week => @model.status(site, week) == :empty)
      call = Server.jobs.schedule(@bridge_ids[Int(site)], job)
      expect is_accepted(@people[Int(person)], call) == is_valid
      if is_valid { @model.jobs.push(ModelJob { site, weeks }) }
    }
    :crash => {
      kill()
      start([])
    }
  }
}

fn Game.compare(self) {
  overviews = @people[1].send(Server.bridges.list(Query {})).rows
  for site in Site.all {
    calendar = overviews[Int(site)].calendar
    expect every week in 0..52 { calendar.status(week) == @model.status(site, week) }

    listed = @people[1].send(Server.jobs.unfinished(@bridge_ids[Int(site)]))
    clashes =
      listed.map(job => (Int(job.start.week), Int(job.length), job.clashes.map(it => Int(it.week))))
    expected = @model.jobs.filter(job => job.site == site).map(job => {
      (job.weeks[0], job.weeks.size, job.weeks.filter(week => @model.status(site, week) != :empty))
    })

    expect clashes.sorted() == expected.sorted()
  }
}

// Drawn steps would seldom get as far as a job or a restoration, so every game begins with these.
const opening_steps: List<Step> = [
  :report(:ann, :mill, :christmas, true, Findings { birds: :empty, bats: :empty }),
  :report(:admin, :mill, :new_year, false, Findings { birds: :empty, bats: :empty }),
  :report(:ann, :mill, :january, true, Findings { birds: :empty, bats: :empty }),
  :schedule(:bea, :mill, :christmas, 3),
  :report(:ann, :mill, :new_year, true, Findings { birds: :occupied, bats: :empty }),
  :review(:bea, 0, some(:dismiss), some(:withdraw)),
]

test "the server accepts, refuses and shows just what a plain model does" (steps: Steps)
    with scenarios {
  set_time_limit(120s)
  play(() => {
    office = open_office()
    var game = Game {
      people: [copy office.bea, copy office.ann, signed_in("admin")],
      bridge_ids: [copy office.bridge_id, add_bridge(office.bea, "Otter Run", "B-2")],
    }

    for step in opening_steps + steps {
      game.play(step)
      game.compare()
    }
  })
}
