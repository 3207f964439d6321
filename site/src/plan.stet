// A plan that one partner set alone, before there were bookings.
import calls
import widgets/dialog
import ../../src/partners { Partner }
import ../../src/plans { Plan }
import ./times { time_in_words }

pub view OldPlan(partner: Partner) {
  if partner.plan is some(plan) and not partner.is_plan_over {
    <div class="row plan">
      <p>
        <span class="badge warning">"Not agreed"</span>
        " {time_in_words(plan.starts)} · " <bdi>{plan.place}</bdi>
      </p>
      <CallOffButton partner={partner} plan={plan}/>
    </div>
  }
}

view CallOffButton(partner: Partner, plan: Plan) {
  live decision = calls.deciding_on(plan)

  <button
    class="ghost small end"
    aria-label="Call off your plan with {partner.name}"
    on.click={
      if await dialog.confirm("Call off this plan?", accept: "Call it off", decline: "Keep it") {
        await Server.plans.cancel(partner.standing.id, @decision.seen)
      }
    }
  >
    "Call off"
  </button>
}
