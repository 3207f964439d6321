// What a member can teach, and wants to learn.
import server/store
import /share/free_times { FreeTime }
import ../state { Note }

// The languages are given by their ids.
pub data Profile {
  speaks: List<Text> = [],
  learning: List<Text> = [],
  free_times: List<FreeTime> = [],
  about: Note = "",
  is_looking: Bool = true,
  wants_mail: Bool = true,
} where not speaks.any(id => learning.has(id))

pub data ProfileIndexes { speaks: store.Index<Text>, learning: store.Index<Text> }

pub ProfileIndexes is store.Indexes<Text, Profile> {
  fn add_keys(edit self, _id: Text, profile: Profile) {
    for id in profile.speaks { @speaks.add(id) }
    for id in profile.learning { @learning.add(id) }
  }
}
