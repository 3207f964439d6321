// What the server saves, and the rules that it follows. Rows are held in memory, and each change is
// synced to a log on disk before the reply is sent.
import unicode
import server/members
import server/saved_state
import server/store
import ../share/free_times { FreeTime }
import ./roles { Role }
import ./rules

// A form shows the message that follows each `where`.
pub type UserName = Text
  where not it.is_blank() and it.char_count() <= 100, "Enter a name of up to 100 characters."

pub type LanguageName = Text
  where not it.is_blank() and it.char_count() <= 40, "Enter a name of up to 40 characters."

pub type Greeting = Text where it.char_count() <= 30, "Keep the greeting to 30 characters."

// A language is retired and never removed, since people's past meetings were held in it.
pub data Language { name: LanguageName, greeting: Greeting, is_retired: Bool = false }

pub data LanguageIndexes { name: store.Index<Text> }

pub LanguageIndexes is store.Indexes<Text, Language> {
  fn add_keys(edit self, _id: Text, language: Language) {
    @name.add_unique(unicode.name_key(language.name))
  }
}

pub type Note = Text where it.char_count() <= 300, "Keep it to 300 characters."

// The languages are given by their ids.
pub data Profile {
  speaks: List<Text> = [],
  learning: List<Text> = [],
  free_times: List<FreeTime> = [],
  about: Note = "",
  is_looking: Bool = true,
} where not speaks.any(id => learning.has(id))

pub data ProfileIndexes { speaks: store.Index<Text>, learning: store.Index<Text> }

pub ProfileIndexes is store.Indexes<Text, Profile> {
  fn add_keys(edit self, _id: Text, profile: Profile) {
    for id in profile.speaks { @speaks.add(id) }
    for id in profile.learning { @learning.add(id) }
  }
}

pub type State {
  // By user id. Show these to others, and not email addresses.
  pub names: store.Table<Text, UserName> = store.Table(),
  pub languages: store.Table<Text, Language, store.InMemory, LanguageIndexes> = store.Table(),

  // By user id.
  pub profiles: store.Table<Text, Profile, store.InMemory, ProfileIndexes> = store.Table(),

  // When each disabled account was disabled, by user id. A query can't read the accounts
  // themselves.
  pub departures: store.Table<Text, Moment> = store.Table(),
}

pub State is store.Tables

pub const database = saved_state.Database<State>.new()

// Users sign in with an email address that they've shown is theirs. Their session is in a cookie.
pub const store_options: saved_state.Options = saved_state.Options {
  members: members.Options {
    token_transport: :cookie,
    names: :confirmed_emails,
    // So that an admin who leaves can be removed by another. Any admin can then demote or disable
    // the rest, so say that in your README.
    top_role: Role.admin.rank(),
  },
}

pub State is saved_state.Stored {
  keeps_members = true
  keeps_jobs = true
  staff_role = Role.host.rank()  // The lowest rank for an export that takes `Staff`.

  // This runs after every change, and nothing is saved if a rule is broken. Each `proved require`
  // also has the prover show that no mutation can break its rule. The rules are in rules.stet.
  fn rules(before: State, after: State, edit tx: saved_state.Tx) {
    // A new table won't compile until it's listed here, as a reminder to give it a rule.
    State { names: _, languages: _, profiles: _, departures: _ } = after

    kept_names = tx.keeps_rule(
      "only a host can set someone else's name",
      rules.names_are_own(before, after, tx),
    )
    proved require kept_names

    kept_languages = tx.keeps_rule(
      "only a host changes the language list, and no language is removed",
      rules.hosts_manage_languages(before, after, tx),
    )
    proved require kept_languages

    kept_profiles = tx.keeps_rule(
      "a member changes only their own profile",
      rules.profiles_are_own(before, after, tx),
    )
    proved require kept_profiles

    kept_departures = tx.keeps_rule(
      "only a host says who has left",
      rules.hosts_record_departures(before, after, tx),
    )
    proved require kept_departures
  }
}
