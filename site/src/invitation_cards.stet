// The invitations on a member's first screen.
import calls
import widgets/dialog
import ../../src/invitations
import ../../src/partners { Partner }
import ./partner_parts { PartnerExchange, PartnerName }

pub view ReceivedInvitation(partner: Partner) {
  live decision = calls.deciding_on(partner.standing)

  <article class="card stack attention">
    <PartnerName partner={partner} detail="would like to be your partner"/>
    <PartnerExchange partner={partner}/>
    if not partner.message.is_blank() { <p class="written" dir="auto">{partner.message}</p> }
    <footer class="row">
      <button
        class="primary"
        aria-label="Accept {partner.name}"
        on.click={await Server.invitations.accept(@decision.seen)}
      >
        "Accept"
      </button>
      <button
        class="ghost"
        aria-label="Decline {partner.name}"
        on.click={
          detail = "They'll see that you declined, and can't ask again for 30 days. If you invite them, in any languages, the decline and its wait are over for good, even if you withdraw. Declining again starts a new wait."
          if await dialog.confirm(
            "Decline {partner.name}'s invitation?",
            detail,
            accept: "Decline",
          ) {
            await Server.invitations.decline(@decision.seen)
          }
        }
      >
        "Decline"
      </button>
    </footer>
  </article>
}

pub view SentInvitation(partner: Partner) {
  live decision = calls.deciding_on(partner.standing)

  <li>
    if partner.standing.status is :declined {
      <PartnerName partner={partner} detail="declined this time"/>
    } else {
      <PartnerName partner={partner} detail="hasn't answered yet"/>
      <button
        class="ghost"
        aria-label="Withdraw your invitation to {partner.name}"
        on.click={await Server.invitations.withdraw(@decision.seen)}
      >
        "Withdraw"
      </button>
    }
  </li>
}
