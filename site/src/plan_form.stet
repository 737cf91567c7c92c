// Saves a survey option as a plan.
import calls { Seen }
import widgets/dialog
import widgets/toasts
import ../../share/surveys { SurveyOption }
import ../../src/plans
import ./field { Field }
import ./survey_visits { SurveyVisits }

// `option` is as it was when this opened. If it has changed since, the server refuses it.
pub view PlanDialog(bridge_id: Text, option: SurveyOption, on.close) {
  <dialog.Dialog aria-label="Save a plan" on.close={on.close()}>
    <form
      on.submit={
        // allow(unchecked-edit): this option is a copy, which no refresh changes
        await Server.plans.save(bridge_id, Seen.of(option), form)
        form.reset()
        toasts.show("The plan is saved.", kind: :success)
        await on.close()
      }
    >
      <hgroup>
        <h2>"Save a plan"</h2>
        <p>"{option.span().length_label()} of work, {option.start.label(option.length)}"</p>
      </hgroup>
      <Field label="Title" name="title" placeholder="Repaint the girders" required autofocus/>
      <div>"Crews will be asked for these visits:" <SurveyVisits visits={option.visits}/></div>
      <footer>
        <button type="button" on.click={on.close()}>"Cancel"</button>
        <button class="primary">"Save the plan"</button>
      </footer>
    </form>
  </dialog.Dialog>
}
