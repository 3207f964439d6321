// Minutes that a member's partner has entered, and that wait for their answer.
import calls
import locale
import ../../share/sides { Both, Side }
import ../../src/meetings { Entry, ListedMeeting }
import ../../src/partners { Partner }
import ./entry_forms { EditEntryDialog }
import ./partner_parts { PartnerName, figures_in_words, language_name, tone }

pub view ConfirmCard(partner: Partner, listed: ListedMeeting) {
  live entry = listed.record.entry
  live decision = calls.deciding_on(listed.record)
  live verb = if listed.last_agreed is none { "entered" } else { "changed" }
  var is_editing = false

  <article class="card attention to-confirm">
    <PartnerName partner={partner} detail="{@verb} the minutes for {locale.date(@entry.day)}"/>
    <dl class="exchange">
      for side in Side.all {
        <div class={tone(partner, side)}>
          <dt>{language_name(partner, side)}</dt>
          <dd>"{@entry.minutes.on(side)} min"</dd>
        </div>
      }
    </dl>
    <div class="row">
      <button class="primary" on.click={await Server.meetings.confirm(@decision.seen)}>
        "Confirm"
      </button>
      if listed.may_correct {
        <button class="ghost" on.click={@is_editing = true}>"Not quite"</button>
      }
    </div>
    if not @entry.note.is_blank() { <p class="written" dir="auto">{@entry.note}</p> }
    if listed.last_agreed is some(agreed) {
      <p class="detail">{agreed_in_words(partner, agreed)}</p>
    }
  </article>
  if @is_editing {
    <EditEntryDialog partner={partner} record={listed.record} on.close={@is_editing = false}/>
  }
}

fn agreed_in_words(partner: Partner, agreed: Entry) -> Text {
  minutes = Both<Int> { first: agreed.minutes.first, second: agreed.minutes.second }
  "You had both agreed on {figures_in_words(partner, minutes)} for {locale.date(agreed.day)}."
}
