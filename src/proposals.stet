// Proposing when to meet, and answering a proposal.
import calls { Seen }
import time
import server/backend { Tx }
import ../share/fairness { MeetingLength }
import ../share/sides { Side }
import ./access { Answer, OwnPartnership }
import ./clashes
import ./club_time { ClubTime }
import ./double_booking
import ./news_mail
import ./rows/schedule { Proposal, Schedule, Slot, schedule_at }
import ./state { Note, Place, State }

pub type WeekCount = Int where 1 <= it <= 12, "Choose from 1 to 12 meetings."

// What a member types. `day` and `clock` are the first meeting's, in the club's zone.
pub data Terms {
  day: time.Date,
  clock: time.TimeOfDay,
  length: MeetingLength,
  weeks: WeekCount,
  place: Place,
  note: Note = "",
}

pub data MeetingTime { starts: ClubTime, length: MeetingLength }

pub fn time_of(slot: Slot) -> MeetingTime {
  MeetingTime { starts: club_time.at(slot.starts), length: slot.length }
}

// A proposal as both partners are shown it.
pub data OpenProposal { id: Text, sender: Side, times: List<MeetingTime>, place: Place, note: Note }

pub spec fn MeetingTime.is_of(self, slot: Slot) -> Bool {
  @starts.moment == slot.starts and @length == slot.length
}

pub spec fn OpenProposal.shows(self, saved: Proposal) -> Bool {
  (@id, @sender, @place, @note) == (saved.id, saved.sender, saved.place, saved.note)
    and @times.size == saved.slots.size
    and every i in 0..@times.size { @times[i].is_of(saved.slots[i]) }
}

pub fn describe(proposal: Proposal) -> OpenProposal {
  claim result.shows(proposal)

  Proposal { id, sender, slots, place, note } = proposal
  OpenProposal { id, sender, times: slots.map(time_of), place, note }
}

// `replacing` has the id of the pair's proposal, if the caller was shown one.
export mutation send(
  edit db: State,
  edit tx: Tx,
  partnership_id: Text,
  replacing: Seen<Text?>,
  terms: Terms,
) {
  claim if succeeds {
    schedule_at(db, partnership_id).proposal is some(saved)
      and (saved.place, saved.note) == (terms.place, terms.note)
      and saved.slots.size == terms.weeks
      and every slot in saved.slots {
        slot.length == terms.length and tx.now < slot.starts <= tx.now + 24h * 366
      }
  }

  mine = access.active_partnership(db, tx.user_id, partnership_id)
  saved = mine.schedule(db)
  replaced = saved.open_proposal(tx.now)
  replacing.check_unchanged(replaced?.id)

  slots = club_time.weekly(terms.day, terms.clock, terms.weeks, tx.now)
    .map(starts => Slot { starts, length: terms.length })
  clashes.make_room(edit db, tx, mine, slots)
  spec wanted = slots

  proposal = Proposal {
    id: tx.new_id(),
    sender: mine.side,
    slots,
    place: terms.place,
    note: terms.note,
  }

  mine.save_schedule(edit db, Schedule { ..saved, proposal })
  is_counter = replaced?.sender == mine.side.other()
  event: news_mail.Event = if is_counter { :countered_proposal } else { :proposed }
  news_mail.tell(edit db, edit tx, mine.partner_id(), event)
  proof double_booking.taking_free_time(db, old db, mine, wanted)
}

export mutation withdraw(
  edit db: State,
  edit tx: Tx,
  partnership_id: Text,
  seen: Seen<OpenProposal>,
) {
  mine = access.active_partnership(db, tx.user_id, partnership_id)
  _ = proposal_to(:withdraw, db, mine, seen, tx.now)
  mine.save_schedule(edit db, Schedule { ..mine.schedule(db), proposal: none })
}

export mutation decline(
  edit db: State,
  edit tx: Tx,
  partnership_id: Text,
  seen: Seen<OpenProposal>,
) {
  mine = access.active_partnership(db, tx.user_id, partnership_id)
  _ = proposal_to(:decline, db, mine, seen, tx.now)
  mine.save_schedule(edit db, Schedule { ..mine.schedule(db), proposal: none })
  news_mail.tell(edit db, edit tx, mine.partner_id(), :declined_proposal)
}

export mutation accept(
  edit db: State,
  edit tx: Tx,
  partnership_id: Text,
  seen: Seen<OpenProposal>,
) {
  // It books all that the caller was shown. `State.rules` has it book nothing else.
  claim if succeeds {
    schedule_at(old db, partnership_id).proposal is some(saved)
      and seen.value.shows(saved)
      and every agreed in saved.appointments() {
        schedule_at(db, partnership_id).has_booked(agreed)
      }
  }

  mine = access.active_partnership(db, tx.user_id, partnership_id)
  proposal = proposal_to(:accept, db, mine, seen, tx.now)
  if db.departures.has(mine.partner_id()) {
    fail calls.invalid("They've left the club since they proposed this.")
  }

  // The sender is free, since the proposal has held these times for them.
  clashes.make_room(edit db, tx, mine, proposal.slots)
  mine.save_schedule(edit db, mine.schedule(db).accepting(proposal, tx.now))
  news_mail.tell(edit db, edit tx, mine.partner_id(), :accepted_proposal)
  proof double_booking.taking_free_time(db, old db, mine, proposal.slots)
}

// Returns the pair's proposal, if it's still as the caller saw it, and they may give this answer.
fn proposal_to(
  answer: Answer,
  db: State,
  mine: OwnPartnership,
  seen: Seen<OpenProposal>,
  now: Moment,
) -> Proposal {
  proposal =
    mine.schedule(db).open_proposal(now) else fail calls.invalid("That proposal is no longer open.")
  seen.check_unchanged(describe(proposal))
  mine.permit_answer(answer, proposal)
  proposal
}
