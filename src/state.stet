// What the server saves, and the rules that it follows. Rows are held in memory, and each change is
// synced to a log on disk before the reply is sent.
import server/members
import server/private_rows { Private }
import server/saved_state
import server/store
import ./double_booking
import ./roles { Role }
import ./rows/language { Language, LanguageIndexes }
import ./rows/meeting { Meeting, MeetingIndexes }
import ./rows/partnership { Partnership, PartnershipIndexes }
import ./rows/plan { Plan }
import ./rows/profile { Profile, ProfileIndexes }
import ./rows/schedule { Schedule, ScheduleIndexes }
import ./rules

// A form shows the message that follows each `where`.
pub type UserName = Text
  where not it.is_blank() and it.char_count() <= 100, "Enter a name of up to 100 characters."

pub type Note = Text where it.char_count() <= 300, "Keep it to 300 characters."

pub type Place = Text
  where not it.is_blank() and it.char_count() <= 100, "Say where, in up to 100 characters."

pub type State {
  // By user id. Show these to others, and not email addresses.
  pub names: store.Table<Text, UserName> = store.Table(),
  pub languages: store.Table<Text, Language, store.InMemory, LanguageIndexes> = store.Table(),

  // By user id.
  pub profiles: store.Table<Text, Profile, store.InMemory, ProfileIndexes> = store.Table(),

  // When each disabled account was disabled, by user id. A query can't read the accounts
  // themselves.
  pub departures: store.Table<Text, Moment> = store.Table(),

  pub partnerships: store.Table<Text, Partnership, store.InMemory, PartnershipIndexes> =
    store.Table(),

  // In these three, each row belongs to a partnership, and only its two members can look inside.
  // `meetings` has minutes, and `schedules` has proposals and bookings.
  pub meetings: store.Table<Text, Private<Meeting>, store.InMemory, MeetingIndexes> = store.Table(),
  pub plans: store.Table<Text, Private<Plan>> = store.Table(),  // by partnership id

  // By partnership id.
  pub schedules: store.Table<Text, Private<Schedule>, store.InMemory, ScheduleIndexes> =
    store.Table(),

  // By who caused the mail, who it was for, and its kind, as `Letter.limit_key` puts them.
  pub last_mailed: store.Table<(Text, Text, Text), Moment> = store.Table(),
}

pub State is store.Tables

pub const database = saved_state.Database<State>.new()

// Users sign in with an email address that they've shown is theirs. Their session is in a cookie.
pub const store_options: saved_state.Options = saved_state.Options {
  members: members.Options {
    token_transport: :cookie,
    names: :confirmed_emails,
    // So that an admin who leaves can be removed by another. Any admin can then demote or disable
    // the rest.
    top_role: Role.admin.rank(),
  },
}

pub State is saved_state.Stored {
  keeps_members = true
  keeps_jobs = true
  staff_role = Role.host.rank()  // The lowest rank for an export that takes `Staff`.

  // This runs after every change, and nothing is saved if a rule is broken. Each `proved require`
  // also has the prover show that no mutation can break its rule. The rules are in rules.stet.
  fn rules(before: State, after: State, edit tx: saved_state.Tx) {
    // A new table won't compile until it's listed here, as a reminder to give it a rule.
    State {
      names: _,
      languages: _,
      profiles: _,
      departures: _,
      partnerships: _,
      meetings: _,
      plans: _,
      schedules: _,
      last_mailed: _,
    } = after

    kept_names = tx.keeps_rule(
      "only a host can set someone else's name",
      rules.names_are_own(before, after, tx),
    )
    proved require kept_names

    kept_languages = tx.keeps_rule(
      "only a host changes the language list, and no language is removed",
      rules.hosts_manage_languages(before, after, tx),
    )
    proved require kept_languages

    kept_language_names = tx.keeps_rule(
      "a language's new name is visible, is like no other's, and has no control character",
      rules.new_names_are_distinct(before, after),
    )
    proved require kept_language_names

    kept_profiles = tx.keeps_rule(
      "a member changes only their own profile",
      rules.profiles_are_own(before, after, tx),
    )
    proved require kept_profiles

    kept_departures = tx.keeps_rule(
      "only a host says who has left",
      rules.hosts_record_departures(before, after, tx),
    )
    proved require kept_departures

    kept_partnerships = tx.keeps_rule(
      "only its partners change a partnership, which keeps its people and languages for good",
      rules.partnerships_are_own(before, after, tx),
    )
    proved require kept_partnerships

    kept_fit = tx.keeps_rule(
      "an invitation comes from its sender, and fits both ways",
      rules.invitations_fit(before, after, tx),
    )
    proved require kept_fit

    kept_consent = tx.keeps_rule(
      "a partnership begins only when the person who was invited accepts",
      rules.partners_have_agreed(before, after, tx),
    )
    proved require kept_consent

    kept_closings = tx.keeps_rule(
      "only its sender withdraws an invitation, only the other declines it, and only partners end",
      rules.closings_are_in_turn(before, after, tx),
    )
    proved require kept_closings

    kept_waits = tx.keeps_rule(
      "a decline's wait ends only after 30 days, or by the decliner's own invitation",
      rules.waits_are_served(before, after, tx),
    )
    proved require kept_waits

    kept_beginnings = tx.keeps_rule(
      "a partnership is marked as begun when it's accepted, and stays so",
      rules.beginnings_are_remembered(before, after),
    )
    proved require kept_beginnings

    kept_meetings = tx.keeps_rule(
      "only the two partners change their minutes",
      rules.meetings_are_own(before, after, tx),
    )
    proved require kept_meetings

    kept_confirmations = tx.keeps_rule(
      "only the other partner confirms an entry, and an edit cancels that",
      rules.confirmations_are_mutual(before, after, tx),
    )
    proved require kept_confirmations

    kept_authors = tx.keeps_rule(
      "an entry is in the name of whoever last changed it",
      rules.entries_name_their_author(before, after, tx),
    )
    proved require kept_authors

    kept_history = tx.keeps_rule(
      "what was last agreed is never erased",
      rules.agreements_are_kept(before, after),
    )
    proved require kept_history

    kept_active_minutes = tx.keeps_rule(
      "minutes are entered or edited only while the two are partners",
      rules.minutes_need_a_partnership(before, after),
    )
    proved require kept_active_minutes

    kept_plans = tx.keeps_rule(
      "only the two partners change their plan",
      rules.plans_are_own(before, after, tx),
    )
    proved require kept_plans

    kept_old_plans = tx.keeps_rule(
      "no plan is made or changed any more",
      rules.plans_are_only_removed(before, after),
    )
    proved require kept_old_plans

    kept_endings = tx.keeps_rule(
      "ending a partnership calls off its plan",
      rules.endings_leave_no_plan(before, after),
    )
    proved require kept_endings

    kept_schedules = tx.keeps_rule(
      "only the two partners change their proposal and bookings",
      rules.schedules_are_own(before, after, tx),
    )
    proved require kept_schedules

    kept_active_schedules = tx.keeps_rule(
      "a pair has a proposal or bookings only while the two are partners",
      rules.schedules_need_a_partnership(before, after),
    )
    proved require kept_active_schedules

    kept_senders = tx.keeps_rule(
      "a proposal is in the name of whoever last changed it",
      rules.proposals_name_their_sender(before, after, tx),
    )
    proved require kept_senders

    kept_agreements = tx.keeps_rule(
      "a booking is just what one partner proposed and the other accepted, whole and in time",
      rules.bookings_are_agreed(before, after, tx),
    )
    proved require kept_agreements

    kept_held_times = tx.keeps_rule(
      "nobody comes to hold overlapping times with two partners",
      rules.held_times_are_apart(before, after),
    )
    proved require kept_held_times

    if not tx.skips_proof {
      proved require if double_booking.is_sound(before) { double_booking.is_sound(after) }
    }
  }
}
