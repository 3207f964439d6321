// A pair's open proposal, with the answers that this member can give.
import calls
import icons { Icon }
import ../../src/partners { Partner }
import ../../src/proposals { OpenProposal }
import ./partner_parts { PartnerName }
import ./proposal_dialog { ProposalDialog }
import ./times { time_in_words, zone_in_words }

pub view ProposalCard(partner: Partner, proposal: OpenProposal) {
  live decision = calls.deciding_on(proposal)
  live is_mine = proposal.sender == partner.my_side
  var is_replacing = false

  <article class="card stack proposal" class.attention={not @is_mine}>
    id = partner.standing.id
    <PartnerName partner={partner} detail={summary(proposal, @is_mine)}/>
    <ul class="times">
      for time in proposal.times key time.starts.moment {
        <li>{time_in_words(time.starts)} <span class="muted">" · {time.length} min"</span></li>
      }
    </ul>
    <p class="detail place"><Icon name={icons.map_pin}/><bdi>{proposal.place}</bdi></p>
    if not proposal.note.is_blank() { <p class="written" dir="auto">{proposal.note}</p> }
    <p class="detail">{zone_in_words(partner)}</p>
    <footer class="row">
      if @is_mine {
        <button
          aria-label="Withdraw your proposal to {partner.name}"
          on.click={await Server.proposals.withdraw(id, @decision.seen)}
        >
          "Withdraw"
        </button>
      } else {
        <button
          class="primary"
          aria-label="Accept {partner.name}'s proposal"
          disabled={partner.has_left}
          on.click={await Server.proposals.accept(id, @decision.seen)}
        >
          "Accept"
        </button>
        <button
          class="ghost"
          aria-label="Decline {partner.name}'s proposal"
          on.click={await Server.proposals.decline(id, @decision.seen)}
        >
          "Decline"
        </button>
      }
      <button
        class="ghost"
        aria-label="Change the proposal with {partner.name}"
        on.click={@is_replacing = true}
      >
        "Change"
      </button>
    </footer>
  </article>
  if @is_replacing {
    <ProposalDialog partner={partner} on.close={@is_replacing = false}/>
  }
}

fn summary(proposal: OpenProposal, is_mine: Bool) -> Text {
  meetings = proposal.times.size.with_noun("meeting", "weekly meetings")
  if is_mine { "hasn't answered your proposal of {meetings}" } else { "proposes {meetings}" }
}
