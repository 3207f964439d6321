// Where a pair meets, and the plans that were saved before there were bookings.
pub type Place = Text
  where not it.is_blank() and it.char_count() <= 100, "Say where, in up to 100 characters."

pub data Plan { starts: Moment, place: Place }
