// These tests break each rule in `State.rules` on purpose. The mutations never do, so nothing else
// would notice if a rule were weakened or removed.

// Returns whether the rules let `user_id` make this edit to `before`.
fn allows(before: State, user_id: Str, role: Role = :member, make_edit: fn(edit State)) -> Bool {
  var after = copy before, tx = saved_state.fake_tx(user_id, Moment.epoch(), role.rank())
  make_edit(edit after)
  saved_state.run_rules(before, after, edit tx)
  tx.broken_rule is none
}

fn new_club() -> State {
  var club = State {}
  club.languages.insert("en", Language { name: "English", greeting: "Hello" })
  club.languages.insert("es", Language { name: "Spanish", greeting: "Hola" })
  club
}

test "only a host can set someone else's name" {
  expect allows(new_club(), "ann", db => db.names.put("ann", "Ann"))
  expect not allows(new_club(), "bo", db => db.names.put("ann", "Ann"))
  expect allows(new_club(), "bo", :host, db => db.names.put("ann", "Ann"))
}

test "only a host changes the language list, and no language is removed" {
  (id, french) = (each("es", "fr"), Language { name: "French", greeting: "Bonjour" })
  expect allows(new_club(), "ann", :host, db => db.languages.put(id, french))
  expect not allows(new_club(), "ann", db => db.languages.put(id, french))
  expect not allows(new_club(), "ann", :host, db => db.languages.remove("es"))
}

test "a member changes only their own profile" {
  expect allows(new_club(), "ann", db => db.profiles.put("ann", Profile {}))
  expect not allows(new_club(), "bo", :admin, db => db.profiles.put("ann", Profile {}))
}

test "only a host says who has left" {
  expect allows(new_club(), "bo", :host, db => db.departures.put("ann", Moment.epoch()))
  expect not allows(new_club(), "bo", db => db.departures.put("ann", Moment.epoch()))
}
