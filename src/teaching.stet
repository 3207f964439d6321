// Who can teach whom.
import ../share/sides { Both }
import ./rows/profile { Profile }
import ./state { State }

// Whether one member speaks a language that the other is learning, and the club still offers it.
pub fn can_teach(db: State, teacher: Profile, learner: Profile, language_id: Str) -> Bool {
  teacher.speaks.has(language_id)
    and learner.learning.has(language_id)
    and db.languages.get(language_id)?.is_retired == false
}

pub fn teachable(db: State, teacher: Profile, learner: Profile) -> List<Text> {
  teacher.speaks.filter(id => can_teach(db, teacher, learner, id))
}

pub fn fit_both_ways(db: State, one: Profile, other: Profile) -> Bool {
  one.speaks.any(id => can_teach(db, one, other, id))
    and other.speaks.any(id => can_teach(db, other, one, id))
}

// Whether each of two members can teach the other the language that's on their side.
pub fn can_exchange(db: State, members: Both<Text>, languages: Both<Text>) -> Bool {
  claim if result {
    db.profiles.row(members.first) is some(one)
      and db.profiles.row(members.second) is some(other)
      and one.speaks.has(languages.first)
      and other.learning.has(languages.first)
      and other.speaks.has(languages.second)
      and one.learning.has(languages.second)
  }

  first = db.profiles.get(members.first) else return false
  second = db.profiles.get(members.second) else return false
  can_teach(db, first, second, languages.first) and can_teach(db, second, first, languages.second)
}
