// Sending an invitation, and answering it.
import calls { Seen }
import server/backend { Tx, User }
import ../share/sides { Both }
import ./access
import ./declines
import ./matches
import ./news_mail
import ./partners { Standing }
import ./rows/partnership { Partnership }
import ./state { Note, State }
import ./teaching

// `you_teach` and `you_learn` are ids of languages.
pub data Offer { you_teach: Text, you_learn: Text, message: Note }

export mutation send(user: User, edit db: State, edit tx: Tx, member_id: Text, offer: Offer) {
  claim if succeeds { matches.are_a_match(old db, user.id, member_id) }

  // This comes first, so that of two people who invite each other at once, the second is told so.
  if access.invitation_refusal(db, tx.user_id, member_id, tx.now) is some(reason) {
    fail calls.invalid(reason)
  }

  if access.matching_profile(db, user, member_id) is none {
    fail calls.not_found("That person isn't among your matches any more.")
  }

  members = Both { first: Text(tx.user_id), second: member_id }
  languages = Both { first: offer.you_teach, second: offer.you_learn }
  if not teaching.can_exchange(db, members, languages) {
    fail calls.invalid("Those two languages don't fit you both any more.")
  }

  save(edit db, edit tx, Partnership {
    members,
    languages,
    since: tx.now,
    message: offer.message,
    invitation_number: declines.next_invitation_number(db, members),
  })

  news_mail.tell(edit db, edit tx, member_id, :invited)
}

// If the two have had a partnership in these languages, the invitation reopens that one.
fn save(edit db: State, edit tx: Tx, invitation: Partnership) {
  id = earlier_partnership(db, invitation)
    else return db.partnerships.insert(tx.new_id(), invitation)
  mine = access.partnership(db, tx.user_id, id)
  db.partnerships.put(id, Partnership {
    ..mine.row,
    status: :invited,
    since: tx.now,
    inviter: mine.side,
    message: invitation.message,
    invitation_number: invitation.invitation_number,
  })
}

fn earlier_partnership(db: State, invitation: Partnership) -> Text? {
  access.partnerships(db, invitation.members.first)
    .first_where(mine => {
      mine.row.members.starting_with(mine.side) == invitation.members
        and mine.row.languages.starting_with(mine.side) == invitation.languages
    })?.id
}

export mutation accept(edit db: State, edit tx: Tx, seen: Seen<Standing>) {
  partners.take_step(edit db, tx, seen, :accept)
  mine = access.partnership(db, tx.user_id, seen.value.id)
  news_mail.tell(edit db, edit tx, mine.partner_id(), :accepted_invitation)
}

export mutation decline(edit db: State, edit tx: Tx, seen: Seen<Standing>) {
  partners.take_step(edit db, tx, seen, :decline)
}

export mutation withdraw(edit db: State, edit tx: Tx, seen: Seen<Standing>) {
  partners.take_step(edit db, tx, seen, :withdraw)
}
