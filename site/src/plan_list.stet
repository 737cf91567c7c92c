// The plans, and the state that each one is in.
import icons { Icon }
import widgets/dialog
import widgets/toasts
import ../../share/plan_states { PlanState }
import ../../share/weeks { week_label }
import ../../src/plans { ListedPlan }
import ./survey_visits { SurveyVisits }

pub view PlanList(plans: List<ListedPlan>, may_plan: Bool) {
  <ul class="list plans">
    for plan in plans { <PlanRow plan={plan} may_plan={may_plan}/> }
  </ul>
}

view PlanRow(plan: ListedPlan, may_plan: Bool) {
  fn schedule() {
    await Server.plans.schedule(plan.id)
    toasts.show("The job is scheduled.", kind: :success)
  }

  action cancel() {
    skip if running

    if await dialog.confirm(
      "Cancel the plan “{plan.title}”?",
      accept: "Cancel the plan",
      decline: "Keep it",
      is_destructive: true,
    ) {
      await Server.plans.cancel(plan.id)
    }
  }

  <li class="entry">
    <div>
      <strong>{plan.title}</strong>
      <small><a href="/bridges/{plan.bridge_id}?weeks={plan.length}">{plan.bridge.name}</a></small>
    </div>
    <div>
      "{plan.start.label(plan.length)} · {plan.length.with_noun("week", "weeks")}"
      for trouble in troubles(plan.state) { <small class="danger">{trouble}</small> }
      <SurveyVisits visits={plan.state.wanted()}/>
    </div>
    <span class="row">
      <span
        class="badge"
        class.danger={plan.state.is_flagged()}
        class.success={plan.state is :ready}
      >
        {plan.state.label()}
      </span>
      if may_plan and plan.state is :ready {
        <button class="small" aria-label="Schedule {plan.title}" on.click={await schedule()}>
          "Schedule"
        </button>
      }
      if may_plan {
        <button class="ghost small" aria-label="Cancel the plan {plan.title}" on.click={cancel()}>
          "Cancel"
        </button>
      }
    </span>
  </li>
}

fn troubles(state: PlanState) -> List<Text> {
  match state {
    :missed => ["Its first day has passed."]
    :blocked(occupied) => occupied.map(week => "{week_label(week)} is occupied.")
    :late(out_of_time, _) => out_of_time.map(week => "{week_label(week)} can't be visited in time.")
    :ready | :surveying(_) => []
  }
}

pub view PlanAlert(flagged: Int) {
  if flagged > 0 {
    <p class="alert danger" role="alert">
      <Icon name={icons.triangle_alert}/>
      <span>
        "{flagged.with_noun("plan is", "plans are")} missed, blocked or late. "
        <a href="/jobs#plans">"See the plans"</a>
      </span>
    </p>
  }
}
