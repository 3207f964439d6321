// One partnership: where its two languages stand, and how to divide the next meeting.
import calls
import icons { Icon }
import widgets/dialog
import widgets/menus
import ../../src/partners { Partner }
import ./balance { BalanceCard }
import ./layout { Shell }
import ./next_meeting { NextMeeting }
import ./partner_parts { exchange_in_words }

view PartnerScreen(id: Text) at "/partners/{id}" in Shell {
  live partner = await Server.partners.one(id)
  live is_active = @partner.standing.status is :active

  <title>"You and {@partner.name}"</title>
  <header>
    <hgroup><h1>"You and {@partner.name}"</h1><p>{exchange_in_words(@partner)}</p></hgroup>
    if @is_active {
      <div class="row">
        <PartnerMenu partner={@partner}/>
      </div>
    }
  </header>
  if @partner.has_left {
    <p class="alert warning">"{@partner.name} has left the club."</p>
  }
  if not @is_active {
    <p class="alert">
      "You aren't partners at the moment. If you start again, you'll go on from these totals."
    </p>
  }
  <div class="standing">
    if @is_active { <NextMeeting partner={@partner}/> }
    <BalanceCard partner={@partner}/>
  </div>
}

view PartnerMenu(partner: Partner) {
  live decision = calls.deciding_on(partner.standing)

  action end() {
    skip if running

    detail = "You'll both still see your meetings, and your totals are kept."
    if await dialog.confirm(
      "Stop being {partner.name}'s partner?",
      detail,
      accept: "End it",
      is_destructive: true,
    ) {
      await Server.partners.end(@decision.seen)
    }
  }

  <menus.Menu aria-label="More" class="ghost icon">
    view label() { <Icon name={icons.ellipsis}/> }
    <menus.MenuItem on.click={end()}>"End partnership"</menus.MenuItem>
  </menus.Menu>
}
