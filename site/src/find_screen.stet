// The people who fit a member both ways.
import avatar { Avatar }
import icons { Icon }
import locale
import ../../src/matches { LanguageChoice, Match }
import ../../src/profiles { OwnProfile }
import ./invite_dialog { InviteDialog }
import ./layout { Shell }
import ./partner_parts { Exchange }

view FindScreen() at "/find" in Shell {
  live found = await Server.matches.list()
  live profile = await Server.profiles.mine()

  // This is a copy, so that the dialog stays to show the refusal if they stop being a match.
  var invited: Match? = none

  <title>"Find a partner"</title>
  <header>
    <hgroup>
      <h1>"Find a partner"</h1>
      <p>"Everyone here speaks a language you're learning, and is learning one you speak."</p>
    </hgroup>
  </header>
  if @found.is_empty() {
    <div class="empty">
      <p>{why_nobody(@profile)}</p>
      <a class="button" href="/profile">"Edit your profile"</a>
    </div>
  }
  <div class="cards">
    for person in @found {
      <MatchCard person={person} on.invite={@invited = person}/>
    }
  </div>
  if @invited is some(person) {
    <InviteDialog person={person} on.close={@invited = none}/>
  }
}

fn why_nobody(profile: OwnProfile) -> Text {
  if profile.speaks.is_empty() or profile.learning.is_empty() {
    "List a language that you speak and one that you're learning, and we'll look for people who fit."
  } else if not profile.is_looking {
    "Your profile says that you aren't looking for new partners."
  } else {
    "Nobody new fits both ways yet. Check back as people join, or add another language."
  }
}

view MatchCard(person: Match, on.invite) {
  <article class="card stack">
    <div class="person"><Avatar name={person.name}/><h3>{person.name}</h3></div>
    <Exchange you_teach={either(person.you_teach)} you_learn={either(person.you_learn)}/>
    if not person.about.is_blank() { <p class="written" dir="auto">{person.about}</p> }
    if not person.shared_times.is_empty() {
      <p class="detail">
        <Icon name={icons.clock}/>
        "Both free: {person.shared_times.map(time => time.label).join(", ")}"
      </p>
    }
    <footer>
      <button aria-label="Invite {person.name}" on.click={on.invite()}>
        <Icon name={icons.send}/>"Invite"
      </button>
    </footer>
  </article>
}

fn either(choices: [LanguageChoice]) -> Text {
  locale.list(choices.map(it => it.name), :disjunction)
}
