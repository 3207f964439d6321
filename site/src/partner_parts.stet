// Small views and words that describe a partner.
import avatar { Avatar }
import ../../share/sides { Side }
import ../../src/partners { Partner }

pub fn language_name(partner: Partner, side: Side) -> Str { partner.languages.on(side).name }

pub view PartnerName(partner: Partner, detail: Str) {
  <div class="person">
    <Avatar name={partner.name}/>
    <div>
      <h3>{partner.name}</h3>
      <p class="detail">
        if partner.has_left { "has left the club" } else { {detail} }
      </p>
    </div>
  </div>
}

pub view PartnerExchange(partner: Partner) {
  <Exchange
    you_teach={language_name(partner, partner.my_side)}
    you_learn={language_name(partner, partner.my_side.other())}
  />
}

// What a member gives and gets in a partnership.
pub view Exchange(you_teach: Str, you_learn: Str) {
  <dl class="exchange">
    <div class="teach"><dt>"You teach"</dt><dd>{you_teach}</dd></div>
    <div class="learn"><dt>"You learn"</dt><dd>{you_learn}</dd></div>
  </dl>
}
