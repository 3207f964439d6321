// A member's first screen, which has their partners and invitations.
import icons { Icon }
import ../../src/account
import ../../src/languages
import ../../src/partners { Partner }
import ../../src/profiles
import ./balance { LeftOutNote, balance_in_words }
import ./booking_list { BookingList }
import ./confirm_card { ConfirmCard }
import ./invitation_cards { ReceivedInvitation, SentInvitation }
import ./layout { Shell }
import ./minutes_question { MinutesQuestion }
import ./next_meeting { NextMeetingLabel, SplitBar }
import ./partner_parts { PartnerExchange, PartnerName }
import ./plan { OldPlan }
import ./proposal_card { ProposalCard }

view HomeScreen() at "/" in Shell {
  live lists = await Server.partners.overview()
  live profile = await Server.profiles.mine()
  live sent = @lists.sent + @lists.declined
  live received_first = @lists.current.sorted_by(it => it.proposal?.sender == it.my_side)

  <title>"Your partners"</title>
  <h1>"Your partners"</h1>
  for partner in @lists.with_minutes_to_confirm key partner.standing.id {
    for listed in partner.to_confirm key listed.record.id {
      <ConfirmCard partner={partner} listed={listed}/>
    }
  }
  for partner in @lists.current key partner.standing.id {
    for listed in partner.awaiting_minutes key listed.booked.time.starts.moment {
      <MinutesQuestion partner={partner} booked={listed.booked}/>
    }
  }
  if @lists.current.is_empty() and @lists.received.is_empty() {
    <FirstSteps
      has_languages={not @profile.speaks.is_empty() and not @profile.learning.is_empty()}
      has_past_partners={not @lists.past.is_empty()}
    />
  } else {
    <div class="cards">
      for partner in @lists.received key partner.standing.id {
        <ReceivedInvitation partner={partner}/>
      }
      for partner in @received_first key partner.standing.id {
        if partner.proposal is some(proposal) {
          <ProposalCard partner={partner} proposal={proposal}/>
        }
      }
      for partner in @lists.current key partner.standing.id { <PartnerCard partner={partner}/> }
    </div>
  }
  <BookingList partners={@lists.current}/>
  if not @sent.is_empty() {
    <section id="sent">
      <h2>"Invitations you've sent"</h2>
      <ul class="list">
        for partner in @sent key partner.standing.id { <SentInvitation partner={partner}/> }
      </ul>
    </section>
  }
  if not @lists.past.is_empty() {
    <section id="past">
      <h2>"Past partners"</h2>
      <ul class="list">
        for partner in @lists.past key partner.standing.id { <PastPartner partner={partner}/> }
      </ul>
    </section>
  }
}

view FirstSteps(has_languages: Bool, has_past_partners: Bool) {
  live is_host = Server.account.is_host()
  live listed = Server.languages.list()

  <div class="empty">
    <Icon name={icons.messages_square}/>
    if @is_host == true and @listed?.size == 0 {
      <h2>"Set up the club"</h2>
      <p>"Members need a list of languages to choose from."</p>
      <a class="button primary" href="/languages">"Add languages"</a>
    } else if has_languages {
      <h2>
        if has_past_partners { "No partners at the moment" } else { "No partners yet" }
      </h2>
      <p>"See who can teach you and learn from you, and invite one of them."</p>
      <a class="button primary" href="/find">"Find a partner"</a>
    } else {
      <h2>"Welcome to the club"</h2>
      <p>"Start with the languages you speak well, and the ones you're learning."</p>
      <a class="button primary" href="/profile">"List your languages"</a>
    }
  </div>
}

view PartnerCard(partner: Partner) {
  <article class="card stack">
    <PartnerName partner={partner} detail={balance_in_words(partner)}/>
    <LeftOutNote partner={partner}/>
    <PartnerExchange partner={partner}/>
    <NextMeetingLabel partner={partner}/>
    <SplitBar partner={partner}/>
    <OldPlan partner={partner}/>
    <footer><MeetingsLink partner={partner}/></footer>
  </article>
}

view PastPartner(partner: Partner) {
  <li>
    <PartnerName partner={partner} detail={past_in_words(partner)}/>
    <MeetingsLink partner={partner}/>
    <LeftOutNote partner={partner}/>
  </li>
}

fn past_in_words(partner: Partner) -> Text {
  if partner.to_confirm.is_empty() { return balance_in_words(partner) }
  entries = partner.to_confirm.size.with_noun("entry is", "entries are")
  "{balance_in_words(partner)} · {entries} waiting for you"
}

view MeetingsLink(partner: Partner) {
  <a
    class="button"
    href="/partners/{partner.standing.id}"
    aria-label="Your meetings with {partner.name}"
  >
    "Your meetings"<Icon name={icons.arrow_right}/>
  </a>
}
