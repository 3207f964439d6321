// Who may see and do what. Queries and mutations get their rows from these functions, and don't
// test the user themselves.
import server/backend { User }
import ./matching
import ./rows/profile { Profile }
import ./state { State }

// ## Profiles

// Someone who hasn't filled theirs in has an empty one.
pub fn own_profile(db: State, user: User) -> Profile { db.profiles.get(user.id) else Profile {} }

// Another member's profile, if both are looking for a partner and they fit both ways.
pub fn matching_profile(db: State, user: User, member_id: Str) -> Profile? {
  (mine, theirs) = (own_profile(db, user), try db.profiles.get(member_id))
  are_looking = mine.is_looking and theirs.is_looking and not db.departures.has(member_id)
  if are_looking and matching.fit_both_ways(db, mine, theirs) { theirs } else { none }
}
