// Two members, and the language that each teaches. The row begins as an invitation, and is used
// again for any later one in the same languages, so that the pair keeps its minutes.
import server/store
import /share/fairness { MeetingLength }
import /share/sides { Both, Side }
import ../state { Note }

pub type Status = invited | withdrawn | declined | active | ended

pub data Partnership {
  members: Both<Text>,
  languages: Both<Text>,
  status: Status = :invited,
  since: Moment,           // when it got that status
  inviter: Side = :first,  // who sent the latest invitation
  message: Note = "",
  has_begun: Bool = false,  // whether any invitation has been accepted
  meeting_length: MeetingLength = 60,

  // Two people's invitations are numbered in order, whatever their languages, and this is the row's
  // latest. It's 0 if that was sent by a release which didn't number them.
  invitation_number: Int = 0,
} where members.first != members.second and languages.first != languages.second

pub fn Partnership.side_of(self, member_id: Str) -> Side? {
  // The rules and the mutations both call this, so only these claims would notice a mistake in it.
  claim (result == some(Side.first)) == (member_id == @members.first)
  claim (result == some(Side.second)) == (member_id == @members.second)

  if member_id == @members.first { return Side.first }
  if member_id == @members.second { Side.second } else { none }
}

pub fn Partnership.is_open(self) -> Bool {
  claim result != (@status is :withdrawn | :declined | :ended)

  @status is :invited | :active
}

// The same key for two members, whichever is named first.
pub fn pair_key(one: Str, other: Str) -> (Text, Text) {
  if one < other { (one, other) } else { (other, one) }
}

pub data PartnershipIndexes {
  member: store.Index<Text>,
  pair: store.Index<(Text, Text)>,
  open_pair: store.Index<(Text, Text)>,
}

pub PartnershipIndexes is store.Indexes<Text, Partnership> {
  fn add_keys(edit self, _id: Text, partnership: Partnership) {
    Both { first, second } = partnership.members
    @member.add(first)
    @member.add(second)
    @pair.add(pair_key(first, second))
    if partnership.is_open() { @open_pair.add_unique(pair_key(first, second)) }
  }
}
