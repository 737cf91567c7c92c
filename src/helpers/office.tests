// The office that a scene is played in.
import calls { ExportCall, Seen }
import test_tabs { BrowserTab }
import server/scenarios { TestClient }
import ../../share/calendar { Status }
import ../../share/surveys { otter_run_looks }
import ../../share/weeks { Length, date }
import ../jobs { ListedJob }
import ../looks { Report }
import ../plans { ListedPlan }
import ../records { Title }
import ./accounts { invited, signed_in }
import ./clock { set_date }
import ./requests { add_bridge, best_option, reporting, scheduling }

// Bea is the biologist, Ann is field staff, and the bridge is the one that the scene is about.
pub type Office { pub bea: TestClient, pub ann: TestClient, pub bridge_id: Text }

// ## Setting one up

// The office has one bridge, B-1, which nobody has looked under.
pub fn open_office(bridge: Title = "Mill Creek", today: Str? = none) -> Office {
  if today is some(day) { set_date(day) }
  ((bea, _), (ann, _)) = (invited("bea", :biologist), invited("ann"))
  Office { bridge_id: add_bridge(bea, bridge), bea, ann }
}

// It's January 9, 2027. The office's own bridge is Mill Creek, and the id is Otter Run's.
pub fn two_bridges() -> (Office, Text) {
  office = open_office(today: "2027-01-09")
  otter_id = add_bridge(office.bea, "Otter Run", "B-2")
  (office, otter_id)
}

pub const mill_creek = "Mill Creek · B-1"
pub const otter_run = "Otter Run · B-2"

// Dec 10 to Jan 14 is empty, and so is Jan 22 to Feb 4. The week between was only checked for
// birds. Bats were seen in the week of Feb 5, and nobody has looked in the week of Dec 3.
pub fn surveyed_office() -> Office {
  office = open_office()
  office.report_empty("2025-12-10", 3)
  office.report_empty("2026-01-01", 2)
  office.report("2026-01-15", :empty, :unchecked)
  office.report_empty("2026-01-22", 3)
  office.report("2023-02-11", :empty, :occupied)
  office
}

// It's January 9, 2027. October 1 to November 4 is empty, but for the weeks of October 8 and 22.
pub fn otter_office() -> Office {
  office = open_office("Otter Run", today: "2027-01-09")
  for (day, birds, bats) in otter_run_looks { office.report(day, birds, bats) }
  office
}

// Otter Run has a plan for October 1 to November 4, 2028.
pub fn repaint_office() -> Office {
  office = otter_office()
  office.bea.send(office.saving("Repaint", 5))
  office
}

// Moves on to that day, by when everyone has to sign in again.
pub fn moved_on(office: Office, day: Str) -> Office {
  set_date(day)
  Office { bea: signed_in("bea"), ann: signed_in("ann"), bridge_id: office.bridge_id }
}

// ## What its people do

pub fn Office.report(self, day: Str, birds: Status, bats: Status) {
  @ann.send(reporting(@bridge_id, day, birds, bats))
}

// Reports both animals absent in `count` weeks in a row.
pub fn Office.report_empty(self, from: Str, count: Int) {
  for i in 0..count {
    @report("{date(from).plus_days(7 * i) else never}", :empty, :empty)
  }
}

// Schedules a job called "Paint".
pub fn Office.schedule(self, start: Str, length: Length) {
  @bea.send(scheduling(@bridge_id, start, length))
}

// The call that would save the best option as a plan.
pub fn Office.saving(self, title: Title, job: Length, from: Str = "2027-01-01") -> ExportCall<()> {
  Server.plans.save(@bridge_id, Seen.of(best_option(@bea, @bridge_id, job, from: from)), title)
}

pub fn Office.open_bridge(self, person: TestClient) -> BrowserTab {
  person.open_tab("/bridges/{@bridge_id}")
}

pub fn Office.open_form(self) -> BrowserTab { @ann.open_tab("/report/{@bridge_id}") }

// ## What the server has

pub fn Office.reports(self) -> List<Report> { @bea.send(Server.looks.at_bridge(@bridge_id)) }

pub fn Office.saved_at(self, bridge_id: Str) -> List<Text> {
  @bea.send(Server.looks.at_bridge(bridge_id))
    .map(it => "{it.day} birds {it.found.birds.name}, bats {it.found.bats.name}: {it.note}")
}

pub fn Office.jobs(self) -> List<ListedJob> { @ann.send(Server.jobs.unfinished(none)) }

pub fn Office.plans(self) -> List<ListedPlan> { @ann.send(Server.plans.list(none)) }
