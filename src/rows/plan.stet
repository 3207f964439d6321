// A meeting that one partner set alone, before there were bookings. Only an old club has any.
import ../state { Place }

pub data Plan { starts: Moment, place: Place }
