// The rules that `State.rules` applies to every change. Each compares the State before and after.
import server/saved_state { Tx }
import ./roles
import ./state { State }

pub fn names_are_own(before: State, after: State, tx: Tx) -> Bool {
  roles.is_host(tx.role) or after.names.all_changes(before.names, (id, _, _) => id == tx.user_id)
}

pub fn hosts_manage_languages(before: State, after: State, tx: Tx) -> Bool {
  after.languages.all_changes(before.languages, (_, _, language) => {
    roles.is_host(tx.role) and language is not none
  })
}

pub fn profiles_are_own(before: State, after: State, tx: Tx) -> Bool {
  after.profiles.all_changes(before.profiles, (id, _, _) => id == tx.user_id)
}

pub fn hosts_record_departures(before: State, after: State, tx: Tx) -> Bool {
  after.departures.all_changes(before.departures, (_, _, _) => roles.is_host(tx.role))
}
