// The form that proposes when and where to meet.
import calls
import editing { Draft }
import widgets/dialog
import widgets/toasts
import ../../src/partners { Partner }
import ../../src/proposals { Terms, WeekCount }
import ../../src/usual_time { UsualTime }
import ./layout { Field }
import ./times { zone_in_words }

pub view ProposalDialog(partner: Partner, usual: UsualTime? = none, on.close) {
  live replacing = calls.deciding_on(partner.proposal?.id)
  var draft = Draft<Terms>.blank().preset((edit new) => suggest(edit new, partner, usual))

  <dialog.Dialog aria-label="Proposal" on.close={on.close()}>
    <form
      edits={edit @draft}
      key={partner.standing.id}
      on.submit={
        await Server.proposals.send(partner.standing.id, @replacing.seen, form)
        toasts.show("Sent to {partner.name} to accept.", kind: :success)
        await on.close()
      }
    >
      <h2>"Meet {partner.name}"</h2>
      if partner.proposal is some(proposal) {
        whose = if proposal.sender == partner.my_side { "your" } else { "their" }
        <p class="alert">"This will replace {whose} proposal."</p>
      }
      <p class="muted">{zone_in_words(partner)}</p>
      <div class="when-fields">
        <Field label="Day" type="date" value={edit @draft.day} required/>
        <Field label="Time" type="time" value={edit @draft.clock} required/>
      </div>
      <div class="pair">
        <Field label="Minutes long" inputmode="numeric" value={edit @draft.length} required/>
        <Field label="Weeks in a row" inputmode="numeric" value={edit @draft.weeks} required/>
      </div>
      <Field
        label="Where"
        value={edit @draft.place}
        placeholder="The tables by the magazines"
        required
      />
      <Field label="Note (optional)" value={edit @draft.note}/>
      <footer>
        <button type="button" on.click={on.close()}>"Cancel"</button>
        <button class="primary">"Send proposal"</button>
      </footer>
    </form>
  </dialog.Dialog>
}

// A replacement starts from what it replaces. Otherwise, a pair tends to meet as they last did.
fn suggest(edit draft: Draft<Terms>, partner: Partner, usual: UsualTime?) {
  if partner.proposal is some(proposal) and proposal.times.first() is some(first) {
    draft.day.set(first.starts.day)
    draft.clock.set(first.starts.clock)
    draft.length.set(first.length)
    if WeekCount.of(proposal.times.size) is some(weeks) { draft.weeks.set(weeks) }
    draft.place.set(proposal.place)
    if proposal.sender == partner.my_side { draft.note.set(proposal.note) }
    return
  }

  draft.length.set(usual?.length else partner.balance.next_length)
  draft.weeks.set(1)
  if (usual?.place else partner.plan?.place) is some(place) { draft.place.set(place) }
  if usual?.starts is some(starts) {
    draft.day.set(starts.day)
    draft.clock.set(starts.clock)
  }
}
