// The rules that `State.rules` applies to every change. Each compares the State before and after.
import server/saved_state { Tx }
import ./matching
import ./roles
import ./state { State }

pub fn names_are_own(before: State, after: State, tx: Tx) -> Bool {
  roles.is_host(tx.role) or after.names.all_changes(before.names, (id, _, _) => id == tx.user_id)
}

pub fn hosts_manage_languages(before: State, after: State, tx: Tx) -> Bool {
  after.languages.all_changes(before.languages, (_, _, language) => {
    roles.is_host(tx.role) and language is not none
  })
}

pub fn profiles_are_own(before: State, after: State, tx: Tx) -> Bool {
  after.profiles.all_changes(before.profiles, (id, _, _) => id == tx.user_id)
}

pub fn hosts_record_departures(before: State, after: State, tx: Tx) -> Bool {
  after.departures.all_changes(before.departures, (_, _, _) => roles.is_host(tx.role))
}

// ## Partnerships

pub fn partnerships_are_own(before: State, after: State, tx: Tx) -> Bool {
  after.partnerships.all_changes(before.partnerships, (_, old_row, new_row) => {
    now = new_row else return false
    if now.side_of(tx.user_id) is none { return false }
    was = old_row else return true
    was.members == now.members and was.languages == now.languages
  })
}

pub fn invitations_fit(before: State, after: State, tx: Tx) -> Bool {
  after.partnerships.all_changes(before.partnerships, (_, _, new_row) => {
    now = new_row else return true
    now.status != :invited
      or (now.side_of(tx.user_id) == now.inviter
        and matching.can_exchange(after, now.members, now.languages))
  })
}

pub fn partners_have_agreed(before: State, after: State, tx: Tx) -> Bool {
  after.partnerships.all_changes(before.partnerships, (_, old_row, new_row) => {
    if new_row?.status != :active { return true }
    was = old_row else return false
    was.status == :active
      or (was.status == :invited and was.side_of(tx.user_id) == was.inviter.other())
  })
}
