// Small views and words that describe a partner.
import avatar { Avatar }
import ../../share/sides { Both, Side }
import ../../src/partners { Partner }

pub fn language_name(partner: Partner, side: Side) -> Str { partner.languages.on(side).name }

// The class that gives a side's language its color.
pub fn tone(partner: Partner, side: Side) -> Literal {
  if side == partner.my_side { "teach" } else { "learn" }
}

pub fn minutes_in_words(minutes: Int) -> Text { minutes.with_noun("minute", "minutes") }

pub fn figures_in_words(partner: Partner, minutes: Both<Int>) -> Text {
  Side.all
    .map(side => "{minutes.on(side).with_commas()} min of {language_name(partner, side)}")
    .join(" and ")
}

pub fn exchange_in_words(partner: Partner) -> Text {
  languages = partner.languages.starting_with(partner.my_side)
  "You teach {languages.first.name} and learn {languages.second.name}"
}

// `unbroken` ends the detail, and is kept on one line.
pub view PartnerName(partner: Partner, detail: Str, unbroken: Str = "") {
  <div class="person">
    <Avatar name={partner.name}/>
    <div>
      <h3>{partner.name}</h3>
      <p class="detail">
        {detail}
        if not unbroken.is_empty() { " " <span class="unbroken">{unbroken}</span> }
      </p>
      if partner.has_left { <span class="badge warning">"Has left the club"</span> }
    </div>
  </div>
}

pub view PartnerExchange(partner: Partner) {
  <Exchange
    you_teach={language_name(partner, partner.my_side)}
    you_learn={language_name(partner, partner.my_side.other())}
  />
}

// What a member gives and gets in a partnership.
pub view Exchange(you_teach: Str, you_learn: Str) {
  <dl class="exchange">
    <div class="teach"><dt>"You teach"</dt><dd>{you_teach}</dd></div>
    <div class="learn"><dt>"You learn"</dt><dd>{you_learn}</dd></div>
  </dl>
}
