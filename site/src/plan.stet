// When and where a pair will next meet, and the form that changes it.
import calls
import editing { Draft }
import icons { Icon }
import locale
import widgets/dialog
import ../../src/partners { Partner }
import ../../src/plans { Plan }
import ./layout { Field }

pub fn time_in_words(plan: Plan) -> Text {
  weekday = locale.moment_date(plan.starts, :short_weekday)
  "{weekday}, {locale.moment_date(plan.starts, :month_and_day)}, {locale.moment_time(plan.starts)}"
}

pub view PlanLine(partner: Partner) {
  var is_editing = false

  <div class="row plan">
    if partner.plan is some(plan) and not partner.is_plan_over {
      <p class="detail"><Icon name={icons.calendar}/>"{time_in_words(plan)} · {plan.place}"</p>
      <button class="ghost small end" on.click={@is_editing = true}>"Change"</button>
      <CallOffButton id={partner.standing.id} plan={plan}/>
    } else {
      <button on.click={@is_editing = true}>
        <Icon name={icons.calendar}/>"Choose a time and place"
      </button>
    }
  </div>
  if @is_editing {
    <PlanDialog partner={partner} on.close={@is_editing = false}/>
  }
}

view CallOffButton(id: Str, plan: Plan) {
  live decision = calls.deciding_on(plan)

  <button
    class="ghost small"
    on.click={
      if await dialog.confirm("Call off this meeting?", accept: "Call it off", decline: "Keep it") {
        await Server.plans.cancel(id, @decision.seen)
      }
    }
  >
    "Call off"
  </button>
}

// It starts from the last plan even if that's over, since a pair tends to meet in the same place.
view PlanDialog(partner: Partner, on.close) {
  var draft = Draft.of(partner.plan)

  <dialog.Dialog aria-label="Time and place" on.close={on.close()}>
    <form
      edits={edit @draft}
      key={partner.standing.id}
      on.submit={
        await Server.plans.save(partner.standing.id, form)
        on.close()
      }
    >
      <h2>"Your next meeting with {partner.name}"</h2>
      <Field label="When" type="datetime-local" value={edit @draft.starts} required/>
      <Field
        label="Where"
        value={edit @draft.place}
        placeholder="The tables by the magazines"
        required
      />
      <footer>
        <button type="button" on.click={on.close()}>"Cancel"</button>
        <button class="primary">"Save plan"</button>
      </footer>
    </form>
  </dialog.Dialog>
}
