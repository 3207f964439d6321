// When a pair will meet. It's all in one row, which stays small since a pair meets at most once a
// day, and books at most a year ahead.
import /share/fairness { MeetingLength }
import /share/sides { Side }
import ../state { Note }
import ./plan { Place }

// The time that one meeting takes.
pub data Slot { starts: Moment, length: MeetingLength }

pub fn Slot.ends(self) -> Moment { @starts + 1m * @length }

pub fn Slot.overlaps(self, other: Slot) -> Bool { @starts < other.ends() and other.starts < @ends() }

// `id` tells a proposal from a later one with the same terms.
pub data Proposal { id: Text, sender: Side, slots: List<Slot>, place: Place, note: Note }

pub fn Proposal.has_lapsed(self, now: Moment) -> Bool { @slots.any(it => it.starts <= now) }

pub data Schedule { proposal: Proposal? = none }

pub fn Schedule.open_proposal(self, now: Moment) -> Proposal? {
  proposal = try @proposal
  if proposal.has_lapsed(now) { none } else { proposal }
}

// The times that this side can't give to anyone else. A proposal that has lapsed is among them until
// it's removed, since it would be open again if the clock were set back.
pub fn Schedule.held_by(self, side: Side) -> List<Slot> {
  if @proposal is some(proposal) and proposal.sender == side { proposal.slots } else { [] }
}
