// The plans, and the state that each one is in.
import icons { Icon }
import widgets/toasts
import ../../share/plan_states { PlanState }
import ../../share/weeks { week_label }
import ../../src/plans { ListedPlan }
import ./survey_visits { SurveyVisits }
import ./work_row { CancelButton, WorkRow }

pub view PlanList(plans: List<ListedPlan>, may_plan: Bool) {
  <ul class="list plans">
    for plan in plans { <PlanRow plan={plan} may_plan={may_plan}/> }
  </ul>
}

view PlanRow(plan: ListedPlan, may_plan: Bool) {
  fn schedule() {
    await Server.plans.schedule(plan.id)
    toasts.show("The job is scheduled.", kind: :success)
  }

  <WorkRow
    title={plan.title}
    bridge_id={plan.bridge_id}
    bridge_name={plan.bridge.name}
    start={plan.start}
    length={plan.length}
  >
    view notes() {
      for trouble in troubles(plan.state) { <small class="danger">{trouble}</small> }
      <SurveyVisits visits={plan.state.wanted()}/>
    }
    view controls() {
      <span
        class="badge"
        class.danger={plan.state.is_flagged()}
        class.success={plan.state is :ready}
      >
        {plan.state.label()}
      </span>
      if may_plan and plan.state is :ready {
        <button class="small" aria-label="Schedule {plan.title}" on.click={await schedule()}>
          "Schedule"
        </button>
      }
      if may_plan {
        <CancelButton
          label="Cancel the plan {plan.title}"
          question="Cancel the plan “{plan.title}”?"
          accept="Cancel the plan"
          on.confirm={await Server.plans.cancel(plan.id)}
        />
      }
    }
  </WorkRow>
}

fn troubles(state: PlanState) -> List<Text> {
  match state {
    :missed => ["Its first day has passed."]
    :blocked(occupied) => occupied.map(week => "{week_label(week)} is occupied.")
    :late(out_of_time, _) => out_of_time.map(week => "{week_label(week)} can't be visited in time.")
    :ready | :surveying(_) => []
  }
}

pub view PlanAlert(flagged: Int) {
  if flagged > 0 {
    <p class="alert danger" role="alert">
      <Icon name={icons.triangle_alert}/>
      <span>
        "{flagged.with_noun("plan is", "plans are")} missed, blocked or late. "
        <a href="/jobs#plans">"See the plans"</a>
      </span>
    </p>
  }
}
