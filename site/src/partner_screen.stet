// One partnership: where its two languages stand, and how to divide the next meeting.
import calls
import icons { Icon }
import widgets/dialog
import widgets/menus
import ../../src/meetings
import ../../src/partners { Partner }
import ../../src/usual_time
import ./balance { BalanceCard }
import ./booking_list { BookingList }
import ./confirm_card { ConfirmCard }
import ./entry_forms { NewEntryDialog }
import ./layout { Shell }
import ./meeting_table { MeetingTable }
import ./next_meeting { NextMeeting }
import ./partner_parts { exchange_in_words }
import ./proposal_card { ProposalCard }

view PartnerScreen(id: Text) at "/partners/{id}" in Shell {
  live partner = await Server.partners.one(id)
  live entries = await Server.meetings.list(id)
  live usual = await Server.usual_time.next(id)
  live is_active = @partner.standing.status is :active
  var is_entering = false

  <title>"You and {@partner.name}"</title>
  <header>
    <hgroup><h1>"You and {@partner.name}"</h1><p>{exchange_in_words(@partner)}</p></hgroup>
    if @is_active {
      <div class="row">
        <a class="button" href="/partners/{id}/timer"><Icon name={icons.timer}/>"Timer"</a>
        <button class.primary={@partner.to_confirm.is_empty()} on.click={@is_entering = true}>
          <Icon name={icons.plus}/>"Enter minutes"
        </button>
        <PartnerMenu partner={@partner}/>
      </div>
    }
  </header>
  if @partner.has_left {
    <p class="alert warning">"{@partner.name} has left the club."</p>
  }
  if not @is_active {
    <p class="alert">
      "You aren't partners at the moment. If you start again in these languages, you'll go on from these totals."
    </p>
  }
  for listed in @partner.to_confirm key listed.record.id {
    <ConfirmCard partner={@partner} listed={listed}/>
  }
  if @partner.proposal is some(proposal) {
    <ProposalCard partner={@partner} proposal={proposal}/>
  }
  <div class="standing">
    if @is_active { <NextMeeting partner={@partner} usual={@usual}/> }
    <BalanceCard partner={@partner}/>
  </div>
  <BookingList partners={[@partner]}/>
  <section>
    <h2>"Your meetings"</h2>
    if @entries.is_empty() {
      <p class="empty">
        "After you meet, one of you enters the minutes, and the other confirms them."
      </p>
    } else {
      <MeetingTable partner={@partner} listed={@entries}/>
    }
  </section>
  if not @partner.message.is_blank() {
    <p class="muted written">"From the invitation: " <bdi>{@partner.message}</bdi></p>
  }
  if @is_entering {
    <NewEntryDialog
      partner={@partner}
      booked_day={@partner.day_to_enter}
      on.close={@is_entering = false}
      on.sent={@is_entering = false}
    />
  }
}

view PartnerMenu(partner: Partner) {
  live decision = calls.deciding_on(partner.standing)

  action end() {
    skip if running

    detail = "Any meetings that you've proposed or booked are called off. You'll both still see your past meetings, and your totals are kept."
    if await dialog.confirm(
      "Stop being {partner.name}'s partner?",
      detail,
      accept: "End it",
      is_destructive: true,
    ) {
      await Server.partners.end(@decision.seen)
    }
  }

  <menus.Menu aria-label="More" class="ghost icon">
    view label() { <Icon name={icons.ellipsis}/> }
    <menus.MenuItem on.click={end()}>"End partnership"</menus.MenuItem>
  </menus.Menu>
}
