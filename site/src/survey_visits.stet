// The visits that a survey option or a plan needs.
import ../../share/surveys { SurveyVisit }
import ./animals { animals_to_check }

pub view SurveyVisits(visits: List<SurveyVisit>) {
  for visit in visits key visit.due.week {
    <small class="survey-visit">
      "{visit.due.label(1)}: check for {animals_to_check(visit.findings)}"
    </small>
  }
}
