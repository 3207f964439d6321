// The suggested split for a pair's next meeting.
import calls { Seen }
import icons { Icon }
import widgets/menus
import ../../share/fairness { MeetingLength }
import ../../share/sides { Both }
import ../../src/bookings
import ../../src/partners { Partner }
import ../../src/usual_time { UsualTime }
import ./layout { Field }
import ./partner_parts { language_name, minutes_in_words, tone }
import ./plan { OldPlan }
import ./proposal_dialog { ProposalDialog }
import ./times { time_in_words }

pub view NextMeeting(partner: Partner, usual: UsualTime?) {
  live opens = partner.balance.next_split.opens
  live greeting = partner.languages.on(@opens).greeting
  var is_proposing = false

  <section class="card stack next-meeting">
    <NextMeetingLabel partner={partner}/>
    <div class="opening {tone(partner, @opens)}">
      <h2>"Open in {language_name(partner, @opens)}"</h2>
      if not @greeting.is_blank() { <p class="bubble" dir="auto">{@greeting}</p> }
    </div>
    <SplitBar partner={partner}/>
    <p class="muted outcome">{outcome_in_words(partner)}</p>
    <LengthPicker partner={partner}/>
    <OldPlan partner={partner}/>
    <div class="row propose">
      <button on.click={@is_proposing = true}><Icon name={icons.calendar}/>"Propose a time"</button>
    </div>
  </section>
  if @is_proposing {
    <ProposalDialog partner={partner} usual={usual} on.close={@is_proposing = false}/>
  }
}

pub view NextMeetingLabel(partner: Partner) {
  <p class="eyebrow">
    "Next meeting"
    if partner.bookings.first() is some(next) { " · {time_in_words(next.booked.time.starts)}" }
  </p>
}

// The meeting from its start to its end.
pub view SplitBar(partner: Partner) {
  live split = partner.balance.next_split
  live turns = [@split.opens, @split.opens.other()].filter(side => @split.minutes.on(side) > 0)

  <div class="turns">
    <div class="bar" aria-hidden="true">
      for side in @turns {
        <span class={tone(partner, side)} style.flex-grow="{@split.minutes.on(side)}"></span>
      }
    </div>
    <ol>
      for side in @turns {
        <li class={tone(partner, side)}>
          <strong>"{@split.minutes.on(side)} min"</strong>" {language_name(partner, side)}"
        </li>
      }
    </ol>
  </div>
}

fn outcome_in_words(partner: Partner) -> Text {
  (totals, added) = (partner.balance.totals, partner.balance.next_split.minutes)
  after = Both { first: totals.first + added.first, second: totals.second + added.second }
  behind = fairness.side_behind(after)
    else return "That leaves you level, at {minutes_in_words(after.first)} each."
  gap = minutes_in_words(fairness.gap(after))
  "That leaves {language_name(partner, behind)} {gap} behind, which is as close as this meeting can get."
}

const usual_lengths: List<MeetingLength> = [30, 45, 60, 90]

// A booking's own length is always offered, so that the pair can go back to it.
fn choices_within(booked: MeetingLength?) -> List<MeetingLength> {
  longest = booked else return usual_lengths
  usual_lengths.filter(it => it < longest) + [longest]
}

// The length is saved, so that both partners see the same split.
view LengthPicker(partner: Partner) {
  live length = partner.balance.next_length
  live booked = partner.bookings.first()?.booked
  live choices = choices_within(@booked?.time.length)

  fn choose(length: MeetingLength) {
    if @booked is some(booked) {
      // allow(unchecked-edit): A press is for the meeting that's shown, and another undoes it.
      await Server.bookings.set_split_length(partner.standing.id, Seen.of(booked), length)
    } else {
      await Server.partners.set_length(partner.standing.id, length)
    }
  }

  <div class="row">
    <span class="muted">"Minutes"</span>
    <div class="segmented" role="group" aria-label="The meeting's length">
      for choice in @choices {
        <button
          aria-label="{choice} minutes"
          aria-pressed={choice == @length}
          on.click={await choose(choice)}
        >
          "{choice}"
        </button>
      }
    </div>
    <menus.Popover popup_label="Another length" class="ghost">
      view label() {
        if @choices.has(@length) { "Other" } else { "Other: {@length}" }
      }
      <form
        on.submit={
          await choose(form)
          menus.close_popover()
        }
      >
        <Field label="Length in minutes" name="length" type="number" required autofocus/>
        <button>"Set length"</button>
      </form>
    </menus.Popover>
  </div>
  if @booked is some(booked) and @length < booked.time.length {
    <p class="detail">
      "That's for this meeting alone, and all {booked.time.length} minutes stay booked."
    </p>
  }
}
