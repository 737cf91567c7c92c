import calls { ExportCall }
import server/scenarios { TestClient, kill, start }
import ../share/calendar { Observation, fold }
import ../share/surveys { Dates }
import ../share/weeks { date }
import ./account { signed_in }
import ./bridges { ListedBridge, add_bridge }
import ./looks { NewLook, Office, reporting }
import ./main { play }
import ./merges { merge_into }
import ./options { office_with, otter_office, set_date }

with scenarios

// The option that the page would show first.
pub fn best_option(
  reader: TestClient,
  bridge_id: Str,
  job: Length,
  from: Str = "2027-01-01",
) -> SurveyOption {
  reports = reader.send(Server.looks.at_bridge(bridge_id))
  calendar = fold(reports.map(it => Observation { day: it.day, findings: it.counted }))
  copy surveys.options(
    calendar,
    job,
    Dates { start_from: date(from) },
    reader.send(Server.plans.today()),
  )[0]
}

// The call that would save that option.
pub fn saving(
  office: Office,
  title: Title,
  job: Length,
  from: Str = "2027-01-01",
) -> ExportCall<()> {
  Server.plans.save(
    office.bridge_id,
    Seen.of(best_option(office.bea, office.bridge_id, job, from: from)),
    title,
  )
}

// Otter Run has a plan for October 1 to November 4, 2028.
pub fn repaint_office() -> Office {
  office = otter_office()
  office.bea.send(saving(office, "Repaint", 5))
  office
}

// Moves on to that day, by when everyone has to sign in again.
pub fn moved_on(office: Office, day: Str) -> Office {
  set_date(day)
  Office { bea: signed_in("bea"), ann: signed_in("ann"), bridge_id: office.bridge_id }
}

fn Office.plans(self) -> List<ListedPlan> { @ann.send(Server.plans.list(none)) }

fn Office.states(self) -> List<Text> { @plans().map(plan => plan.state.label()) }

test "only the biologist saves or cancels a plan" {
  play(() => {
    office = repaint_office()
    [plan] = office.plans() else never
    for person in [copy office.ann, signed_in("admin")] {
      expect person.send(saving(office, "Repaint", 5)) fails e and e.kind is :forbidden
      expect person.send(Server.plans.cancel(plan.id)) fails e and e.kind is :forbidden
    }

    expect plan.start.label(plan.length) == "Oct 1 – Nov 4, 2028"
      and office.states() == ["Surveying"]
    office.bea.send(Server.plans.cancel(plan.id))
    expect office.plans().is_empty()
    expect office.bea.send(Server.plans.cancel(plan.id)) fails e
      and e.message == "That plan has already been scheduled or cancelled."
  })
}

type Change = sighting | week_checked | animal_checked | visit_missed

test "an option isn't saved once it or its visits have changed" {
  change = each(Change.sighting, :week_checked, :animal_checked, :visit_missed)
  play(() => {
    var office = otter_office()

    // This job is for 2029, so a visit that's missed in 2027 only moves on by a year.
    from_old_screen = saving(office, "Repaint", 5, from: "2028-10-02")
    match change {
      :sighting => office.report("2019-10-18", :occupied, :unchecked)
      :week_checked => office.report("2026-10-22", :empty, :empty)
      :animal_checked => office.report("2026-10-22", :empty, :unchecked)
      :visit_missed => office = moved_on(office, "2027-10-15")
    }

    expect office.bea.send(from_old_screen) fails e and e.kind is :invalid
    expect office.plans().is_empty()
  })
}

test "an option that the page would never offer is refused" {
  play(() => {
    office = otter_office()
    option = best_option(office.bea, office.bridge_id, 5)
    for year in [2026, 2027, 2038, 9999] {
      forged = SurveyOption { ..option, start: DatedWeek { year, week: 39 } }
      expect office.bea.send(
        Server.plans.save(office.bridge_id, Seen.of(forged), "Repaint")
      ) fails e and e.kind is :invalid
    }

    expect office.bea.send(Server.plans.save("nowhere", Seen.of(option), "Repaint")) fails e
      and e.kind is :not_found
  })
}

test "plans may overlap, and are listed soonest first, each at its own bridge" {
  play(() => {
    office = repaint_office()
    mill = Office { ..office, bridge_id: add_bridge(office.bea, "Mill Creek", "B-2") }
    office.bea.send(saving(mill, "Deck", 2, from: "2028-10-08"))
    office.bea.send(saving(office, "Seal joints", 3, from: "2028-10-15"))
    office.bea.send(saving(mill, "Rails", 2))
    expect office.plans().map(it => it.title) == ["Rails", "Repaint", "Deck", "Seal joints"]
    expect office.ann.send(Server.plans.list(mill.bridge_id)).map(it => it.title)
      == ["Rails", "Deck"]
  })
}

test "a plan keeps its bridge on the list, and goes with it in a merge" {
  play(() => {
    office = office_with("New Culvert")
    office.bea.send(saving(office, "Reline", 4))
    [before] = office.plans() else never
    removing = Server.bridges.remove(Seen.of(copy office.bea.send(Server.bridges.suggest(""))[0]))
    expect office.bea.send(removing) fails e
      and e.message == "The biologist has to cancel this bridge's plans first."

    mill = add_bridge(office.bea, "Mill Creek", "B-2")
    merge_into(office.bea, office.bridge_id, mill)
    kill()
    start([])
    [after] = office.ann.send(Server.plans.list(mill)) else never
    expect office.plans() == [copy after] and after.bridge.name == "Mill Creek"
    expect after == ListedPlan { ..before, bridge_id: mill, bridge: after.bridge }

    kept = Seen.of(ListedBridge { id: mill, details: after.bridge })
    expect office.bea.send(Server.bridges.remove(kept)) fails e and e.kind is :invalid
    office.bea.send(Server.plans.cancel(after.id))
    office.bea.send(Server.bridges.remove(kept))
  })
}
