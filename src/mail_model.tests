// Compares the mail about proposals with a plain model of NOTES.md. Ann is partners with Bo and Cy.
import random
import server/scenarios { TestClient, checkpoint, set_peer, wait }
import ./helpers/calendar { new_york, wait_until }
import ./helpers/inbox { mail_to, quiet_checkpoint }
import ./helpers/pairing { shown }
import ./helpers/scenes { play_club, play_pair, trio }
import ./helpers/scheduling { accept, book, call_off_next, propose, proposed, terms }
import ./proposals

with scenarios

// One member, as the partner of another. `unanswered_since` is when they last mailed that partner a
// proposal, unless one has been answered since.
data Sender { client: TestClient, to: Text, id: Text, unanswered_since: Moment? = none }

// Takes a step as `me`, and returns what it has to mail to `partner`, if anything.
fn take_step(edit me: Sender, edit partner: Sender, step: Int, edit rng: random.Rng) -> Text? {
  (client, id) = (copy me.client, copy me.id)
  seen = shown(client, id)
  is_theirs = seen.proposal is some(open) and open.sender != seen.my_side
  match rng.below(10) {
    0..=4 => {
      // One that's soon will lapse. Any other has a day of its own, too far off for a reminder.
      is_soon = rng.below(4) == 0 and seen.bookings.is_empty() and seen.ended_bookings.is_empty()
      starts = Clock.now() + if is_soon { 45m } else { 24h * (100 + 2 * step) }
      propose(client, id, terms(new_york().format("%F %R", starts), length: 1))
      if is_theirs { partner.unanswered_since = none }
      if me.unanswered_since is some(mailed) and Clock.now() < mailed + 12h { return none }
      me.unanswered_since = Clock.now()
      "has proposed a time to meet."
    }
    5..=6 if is_theirs => {
      accept(client, id)
      partner.unanswered_since = none
      "has accepted the time that you proposed."
    }
    7..=8 if is_theirs => {
      client.send(Server.proposals.decline(id, proposed(client, id)))
      partner.unanswered_since = none
      "has declined the time that you proposed."
    }
    8 if seen.proposal is not none => {
      client.send(Server.proposals.withdraw(id, proposed(client, id)))
      none
    }
    9 if not seen.bookings.is_empty() => {
      call_off_next(client, id)
      starts = seen.bookings[0].booked.time.starts.moment
      "has called off your meeting on:\n{new_york().format("%A %-d %B %Y at %R %Z", starts)}"
    }
    else => none
  }
}

test "every answer is mailed, and proposals that go unanswered are mailed once in twelve hours" {
  set_time_limit(5m)
  seed = each(0..8)
  play_club(() => {
    club = trio()
    var rng = random.new(seed)
    var pairs = [("bo", club.bo, club.with_bo), ("cy", club.cy, club.with_cy)].map(
      ((name, client, id)) => (
        Sender { client: club.ann, to: name, id },
        Sender { client, to: "ann", id },
      )
    )

    wait_until("2027-03-01 09:00")
    for step in 0..100 {
      wait([0s, 0s, 0s, 0s, 0s, 0s, 50m, 5h + 20m][rng.below(8)], jumps: 2)
      edit pair = pairs[rng.below(2)]
      if rng.below(2) == 0 { pair = (pair.1, pair.0) }
      since = checkpoint()
      news = take_step(edit pair.0, edit pair.1, step, edit rng)
      for name in ["ann", "bo", "cy"] {
        expected: List<Text> = if name == pair.0.to and news is some(deed) {
          ["{pair.1.to} {deed}"]
        } else {
          []
        }

        expect mail_to(name, since) == expected
      }
    }
  })
}

type Relay = ok | slow | down

// Each is a state of the relay, and how many seconds pass once Bo has acted.
type Spells = List<(Relay, u8)> where 2 <= it.size <= 8

test "whenever the relay is slow or down, a member's mail comes in the order that things happened" (
  spells: Spells,
) {
  set_time_limit(5m)
  play_pair((ann, bo, id) => {
    since = quiet_checkpoint()
    var happened = List<Text>()
    for step, (relay, seconds) in spells {
      set_peer(
        "smtp",
        match relay {
          :ok => :ok
          :slow => :slow(5s)
          :down => :down
        },
        optional: true,
      )
      clock = "{10 + step / 2}:00"
      if step % 2 == 0 {
        book(ann, bo, id, terms("2027-03-01 {clock}"))
        happened.push("bo has accepted the time that you proposed.")
      } else {
        call_off_next(bo, id)
        happened.push("bo has called off your meeting on:\nMonday 1 March 2027 at {clock} EST")
      }

      wait(1s * seconds)
    }

    set_peer("smtp", :ok)
    wait(10m * spells.size, jumps: 500)  // Each letter may have ten minutes until its next try.

    // If the relay goes down just as it takes a letter, that one is sent again.
    var arrived = List<Text>()
    for mail in mail_to("ann", since) {
      if arrived.last() != mail { arrived.push(mail) }
    }

    expect arrived == happened
  })
}
