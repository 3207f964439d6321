// A pair's confirmed minutes, drawn as a pair of scales.
import ../../share/fairness
import ../../share/sides { Side }
import ../../src/partners { Partner }
import ./partner_parts { figures_in_words, language_name, minutes_in_words, tone }

pub view BalanceCard(partner: Partner) {
  live held = partner.balance.meetings_held

  <section class="card stack balance">
    <p class="eyebrow">"So far · {@held.with_noun("confirmed meeting", "confirmed meetings")}"</p>
    <h2>{balance_in_words(partner)}</h2>
    <LeftOutNote partner={partner}/>
    <Scales partner={partner}/>
    <dl class="exchange">
      for side in Side.all {
        <div class={tone(partner, side)}>
          <dt>{language_name(partner, side)}</dt>
          <dd>"{partner.balance.totals.on(side).with_commas()} min"</dd>
        </div>
      }
    </dl>
  </section>
}

pub fn balance_in_words(partner: Partner) -> Text {
  totals = partner.balance.totals
  behind = fairness.side_behind(totals) else return "You're level"
  "{language_name(partner, behind)} is {minutes_in_words(fairness.gap(totals))} behind"
}

// Draw this wherever a balance or its split is shown, or an edit could hide what's owed.
pub view LeftOutNote(partner: Partner) {
  live left_out = partner.balance.left_out

  if @left_out.meetings > 0 {
    edited = @left_out.meetings.with_noun("edited meeting", "edited meetings")
    <p class="alert warning left-out">
      "Leaves out {edited}, last agreed as {figures_in_words(partner, @left_out.minutes)}."
    </p>
  }
}

// The language that has had more time hangs lower. An hour's lead tips the scales all the way.
view Scales(partner: Partner) {
  live lead = partner.balance.totals.first - partner.balance.totals.second
  live drop = F64(@lead.clamp(-60, 60)) / 3.0

  <svg class="scales" viewBox="0 0 300 125" aria-hidden="true">
    <path d="M150 30 V120 M122 120 H178"/>
    <line x1="75" y1={30.0 + @drop} x2="225" y2={30.0 - @drop}/>
    <circle cx="150" cy="30" r="5"/>
    <Pan x={75.0} y={30.0 + @drop} class={tone(partner, :first)}/>
    <Pan x={225.0} y={30.0 - @drop} class={tone(partner, :second)}/>
  </svg>
}

view Pan(x: F64, y: F64, ...g) {
  <g transform="translate({x} {y})" ...>
    <path class="strings" d="M-34 48 L0 0 L34 48"/>
    <path class="pan" d="M-38 48 H38 C32 72 -32 72 -38 48 Z"/>
  </g>
}
