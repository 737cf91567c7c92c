// Calls to the server, as the page would make them. One that's named like `reporting` only builds
// the call, so that a scene can send it late, twice or as someone else.
import calls { Edit, ExportCall, Seen }
import server/scenarios { TestClient }
import ../../share/calendar { Observation, Status, fold }
import ../../share/new_look { NewLook }
import ../../share/surveys { Dates, SurveyOption }
import ../../share/weeks { Length, date }
import ../bridges { Details, ListedBridge }
import ../corrections
import ../imports { ListedImport }
import ../jobs { NewJob }
import ../looks { Report, Verdict }
import ../merges
import ../plans
import ../records { BridgeNumber, Title }
import ../reviews { LookVersion }

// ## Bridges

pub fn add_bridge(office: TestClient, name: Title, number: BridgeNumber = "B-1") -> Text {
  office.send(Server.bridges.add(Details { name, number }))
}

pub fn edit_bridge(person: TestClient, id: Str, make_edit: fn(edit Details)) {
  was = person.send(Server.bridges.details(id))
  var edited = copy was
  make_edit(edit edited)
  _ = person.send(Server.bridges.update(id, Edit.of(was, edited)))
}

pub fn remove_bridge(person: TestClient, id: Str) {
  listed = ListedBridge { id, details: person.send(Server.bridges.details(id)) }
  person.send(Server.bridges.remove(Seen.of(listed)))
}

// The call that `reader` would send, having seen the preview.
pub fn merging(reader: TestClient, duplicate_id: Str, kept_id: Str) -> ExportCall<()> {
  shown = reader.send(Server.merges.preview(kept_id, duplicate_id))
  Server.merges.merge(Seen.of(shown), "Listed twice")
}

pub fn merge_into(biologist: TestClient, duplicate_id: Str, kept_id: Str) {
  biologist.send(merging(biologist, duplicate_id, kept_id))
}

// ## Looks

pub fn reporting(bridge_id: Str, day: Str, birds: Status, bats: Status) -> ExportCall<()> {
  Server.looks.report(bridge_id, NewLook { day: date(day), birds, bats })
}

fn as_seen(report: Report) -> Seen<LookVersion> {
  Seen.of(LookVersion {
    bridge_id: report.bridge_id,
    look_id: report.id,
    review_count: report.reviews.size,
    correction_count: report.corrections.size,
  })
}

pub fn reviewing(report: Report, birds: Verdict? = none, bats: Verdict? = none) -> ExportCall<()> {
  Server.reviews.review(as_seen(report), birds, bats, "A mistake")
}

pub fn correcting(report: Report, day: Str) -> ExportCall<()> {
  Server.corrections.correct(as_seen(report), date(day), "Typed up late")
}

pub fn undoing(bridge_id: Str, listed: ListedImport, dismisses_sightings: Bool) -> ExportCall<()> {
  seen = Seen.of(listed.remainder)
  Server.imports.undo(bridge_id, listed.id, seen, dismisses_sightings, "The wrong file")
}

// ## Jobs and plans

pub fn scheduling(bridge_id: Str, start: Str, length: Length) -> ExportCall<()> {
  Server.jobs.schedule(bridge_id, NewJob { title: "Paint", start: date(start), length })
}

// The option that the page would show first.
pub fn best_option(
  reader: TestClient,
  bridge_id: Str,
  job: Length,
  from: Str = "2027-01-01",
) -> SurveyOption {
  reports = reader.send(Server.looks.at_bridge(bridge_id))
  calendar = fold(reports.map(it => Observation { day: it.day, findings: it.counted }))
  copy surveys.options(
    calendar,
    job,
    Dates { start_from: date(from) },
    reader.send(Server.plans.today()),
  )[0]
}
