// Who may see and do what. Queries and mutations get their rows from these functions, and don't
// test the user themselves.
import server/backend { User }
import ./state { Profile, State }

// ## Profiles

// Someone who hasn't filled theirs in has an empty one.
pub fn own_profile(db: State, user: User) -> Profile { db.profiles.get(user.id) else Profile {} }
