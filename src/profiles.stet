// A member's own profile.
import calls { Edit }
import server/backend { Tx, User }
import ../share/free_times { FreeTime }
import ./access
import ./rows/profile { Profile }
import ./state { Note, State, UserName }

const most_languages = 8

pub data OwnProfile {
  name: UserName,
  speaks: List<Text>,
  learning: List<Text>,
  free_times: List<FreeTime>,
  about: Note,
  is_looking: Bool,
  wants_mail: Bool,
}

export query mine(user: User, db: State) -> OwnProfile { describe(db, user) }

fn describe(db: State, user: User) -> OwnProfile {
  Profile { speaks, learning, free_times, about, is_looking, wants_mail } =
    access.own_profile(db, user)
  name = db.names.get(user.id) else panic("every account is saved with a name")
  OwnProfile { name, speaks, learning, free_times, about, is_looking, wants_mail }
}

export mutation save(
  user: User,
  edit db: State,
  edit tx: Tx,
  change: Edit<OwnProfile>,
) -> OwnProfile {
  saved = describe(db, user)
  typed = change.over(saved)
  check_choices(db, typed.speaks, saved.speaks)
  check_choices(db, typed.learning, saved.learning)
  if typed.speaks.any(id => typed.learning.has(id)) {
    fail calls.invalid(
      "A language can't be in both lists. Keep it where it fits best.",
      field: "learning",
    )
  }

  db.names.put(tx.user_id, typed.name)
  db.profiles.put(tx.user_id, Profile {
    speaks: typed.speaks,
    learning: typed.learning,
    free_times: FreeTime.all.filter(time => typed.free_times.has(time)),
    about: typed.about,
    is_looking: typed.is_looking,
    wants_mail: typed.wants_mail,
  })

  describe(db, user)
}

// Someone who already has a retired language in a list may keep it there.
fn check_choices(db: State, chosen: [Text], earlier: [Text]) {
  if chosen.size > most_languages {
    fail calls.invalid("Choose up to {most_languages} languages for each list.")
  }

  for id in chosen {
    language =
      db.languages.get(id) else fail calls.invalid("Choose languages from the club's list.")
    if chosen.count(other => other == id) > 1 {
      fail calls.invalid("{language.name} is listed twice.")
    }

    if language.is_retired and not earlier.has(id) {
      fail calls.invalid("The club no longer offers {language.name}.")
    }
  }
}
