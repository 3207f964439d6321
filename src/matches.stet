// "Find a partner": the people whom a member could invite. teaching.stet says whose languages fit.
import extra/text_order
import server/backend { Now, User }
import ../share/free_times { FreeTime }
import ./access
import ./account
import ./languages
import ./rows/profile { Profile }
import ./state { State }
import ./teaching

pub data LanguageChoice { key id: Text, name: Text }

pub data Match {
  key id: Text,
  name: Text,
  about: Text,
  you_teach: List<LanguageChoice>,
  you_learn: List<LanguageChoice>,
  shared_times: List<FreeTime>,
}

// These two say who may see a profile, without using the code that decides it.
spec fn could_teach(db: State, teacher: Profile, learner: Profile) -> Bool {
  any id in teacher.speaks {
    learner.learning.has(id) and db.languages.row(id)?.is_retired == false
  }
}

pub spec fn are_a_match(db: State, one_id: Str, other_id: Str) -> Bool {
  db.profiles.row(one_id) is some(one)
    and db.profiles.row(other_id) is some(other)
    and one.is_looking
    and other.is_looking
    and db.departures.row(other_id) is none
    and could_teach(db, one, other)
    and could_teach(db, other, one)
}

// Those who are free at the most of the same times come first.
export query list(user: User, now: Now, db: State) -> List<Match> {
  claim if succeeds {
    every shown in result {
      are_a_match(db, user.id, shown.id) and db.profiles.row(shown.id)?.about == shown.about
    }
  }

  mine = access.own_profile(db, user)
  var found = List<Match>()
  for id in speakers_of(db, mine.learning) {
    theirs = access.matching_profile(db, user, id) else continue
    if access.invitation_refusal(db, user.id, id, now) is not none { continue }
    found.push(Match {
      id,
      name: account.name_of(db, id),
      about: theirs.about,
      you_teach: choices(db, mine, theirs),
      you_learn: choices(db, theirs, mine),
      shared_times: mine.free_times.filter(time => theirs.free_times.has(time)),
    })
  }

  found.sorted_by(it => (-it.shared_times.size, text_order.sort_key(it.name)))
}

fn speakers_of(db: State, language_ids: [Text]) -> Set<Text> {
  Set.of(language_ids.flat_map(id => db.profiles.all_with_key(it => it.speaks, id).keys()))
}

fn choices(db: State, teacher: Profile, learner: Profile) -> List<LanguageChoice> {
  ids = teaching.teachable(db, teacher, learner)
  ids.map(id => LanguageChoice { id, name: languages.with_id(db, id).name })
}
