// Compares the server with a plain model of NOTES.md's rules for bookings, for three members who
// are each partners with the other two. The model counts in minutes, and the clocks don't change in
// its weeks.
import calls { Seen }
import random
import server/scenarios { TestClient }
import ../share/fairness { MeetingLength }
import ./bookings
import ./helpers/accounts { signed_in }
import ./helpers/calendar { new_york, utc }
import ./helpers/club_members { member }
import ./helpers/pairing { pair_up, shown }
import ./helpers/scenes { play_club }
import ./helpers/scheduling { accepting, propose, proposed, proposing, terms, usual_terms }
import ./partners
import ./proposals { Terms }
import ./state { Place }

with scenarios

// Pair `n` is member `n` and the next one round.
fn is_in(who: Int, pair: Int) -> Bool { who == pair or who == (pair + 1) % 3 }

// `from` and `to` are minutes since midnight on 1 April in New York.
data Meeting { pair: Int, from: Int, to: Int, place: Text }
data Offer { pair: Int, sender: Int, meetings: List<Meeting> }
data Model { now: Int = 0, offers: List<Offer> = [], booked: List<Meeting> = [] }

const a_day = 1_440

fn moment_at(minute: Int) -> Moment { utc("2027-04-01T04:00") + 1m * minute }

fn collide(one: Meeting, other: Meeting) -> Bool {
  max(one.from, other.from) < min(one.to, other.to)
}

fn Model.offer(self, pair: Int) -> Offer? { @offers.first_where(it => it.pair == pair) }

fn Model.upcoming(self, pair: Int) -> List<Meeting> {
  @booked.filter(it => it.pair == pair and it.to > @now).sorted_by(it => it.from)
}

fn Model.may_take(self, who: Int, wanted: Meeting) -> Bool {
  sent = @offers.filter(it => it.sender == who and it.pair != wanted.pair)
  held = @booked.filter(it => is_in(who, it.pair)) + sent.flat_map(it => it.meetings)
  wanted.from > @now
    and not held.any(it => collide(it, wanted))
    and not @booked.any(it => it.pair == wanted.pair and it.from / a_day == wanted.from / a_day)
}

// The meeting that the form has for this member, if it starts from a booking.
fn Model.usual(self, who: Int, pair: Int) -> Meeting? {
  if @offer(pair) is not none { return none }
  recent = @booked.filter(it => it.pair == pair and @now < it.to + 14 * a_day)
  var next = try recent.sorted_by(it => it.from).last()
  loop {
    next.from += 7 * a_day
    next.to += 7 * a_day
    if @may_take(who, next) { return next }
  }
}

fn terms_of(meeting: Meeting) -> Terms {
  terms(
    new_york().format("%F %R", moment_at(meeting.from)),
    length: MeetingLength.of(meeting.to - meeting.from) else panic("a length"),
    place: Place.of(meeting.place) else panic("a place"),
  )
}

data Club { clients: List<TestClient>, ids: List<Text> }

fn new_club() -> Club {
  clients: List<TestClient> = [
    member("ann", speaks: ["English"], learning: ["French", "Spanish"]),
    member("bo", speaks: ["Spanish"], learning: ["English", "French"]),
    member("cy", speaks: ["French"], learning: ["English", "Spanish"]),
  ]

  ids = List.filled_by(3, pair => pair_up(clients[pair], clients[(pair + 1) % 3]))
  scenarios.wait(moment_at(0) - Clock.now(), jumps: 2)
  Club { clients: ["ann", "bo", "cy"].map(name => signed_in(name)), ids }
}

// The times crowd around two midnights in each week, so that many touch or overlap.
fn propose_something(edit model: Model, club: Club, who: Int, pair: Int, edit rng: random.Rng) {
  midnight = (model.now / a_day + [0, 1, 1, 2, 8][rng.below(5)]) * a_day
  from = midnight + [-60, -30, -29, 0, 30][rng.below(5)]
  (length, weeks) = ([1, 30, 60, 480][rng.below(4)], [1, 1, 2, 3][rng.below(4)])
  place: Place = "Room {rng.below(100)}"
  meetings = List.filled_by(weeks, week => {
    Meeting { pair, from: from + week * 7 * a_day, to: from + week * 7 * a_day + length, place }
  })

  typed =
    terms(new_york().format("%F %R", moment_at(from)), length: length, weeks: weeks, place: place)
  client = club.clients[who]
  is_allowed = meetings.all(it => model.may_take(who, it))
  expect_outcome(client.post_call(proposing(client, club.ids[pair], typed)), is_allowed)
  if is_allowed {
    model.offers.retain(it => it.pair != pair)
    model.offers.push(Offer { pair, sender: who, meetings })
  }
}

// A 500 would mean that only `State.rules` had stopped it.
fn expect_outcome(reply: scenarios.Reply, is_allowed: Bool) {
  expect if is_allowed { reply.status() == 200 } else { reply.status() is 400..=499 }
}

fn take_step(edit model: Model, club: Club, edit rng: random.Rng) {
  pair = rng.below(3)
  who = (pair + rng.below(2)) % 3
  (client, id) = (club.clients[who], club.ids[pair])
  match rng.below(14) {
    0..=3 => propose_something(edit model, club, who, pair, edit rng)
    4..=8 => {
      offer = model.offer(pair) else return
      is_allowed = offer.sender != who and offer.meetings.all(it => model.may_take(who, it))
      expect_outcome(client.post_call(accepting(client, id)), is_allowed)
      if is_allowed {
        model.booked.extend(offer.meetings)
        model.offers.retain(it => it.pair != pair)
      }
    }
    9 => {
      offer = model.offer(pair) else return
      seen = proposed(client, id)
      client.send(
        if offer.sender == who {
          Server.proposals.withdraw(id, seen)
        } else {
          Server.proposals.decline(id, seen)
        }
      )
      model.offers.retain(it => it.pair != pair)
    }
    10 => {
      upcoming = model.upcoming(pair)
      if upcoming.is_empty() { return }
      chosen = rng.below(upcoming.size)
      client.send(Server.bookings.call_off(id, Seen.of(shown(client, id).bookings[chosen].booked)))
      model.booked.retain(it => it != upcoming[chosen])
    }
    11..=12 => {
      // Whatever the form has is sent as it stands, and mustn't be refused.
      propose(client, id, usual_terms(client, id) else return)
      meeting = model.usual(who, pair) else panic("the model has no usual time")
      model.offers.push(Offer { pair, sender: who, meetings: [meeting] })
    }
    else => {
      model.now += [30, 60, a_day - 60, a_day][rng.below(4)]
      scenarios.wait(moment_at(model.now) - Clock.now(), jumps: 2)
      now = model.now
      model.offers.retain(it => it.meetings[0].from > now)
    }
  }
}

fn as_meeting(pair: Int, time: proposals.MeetingTime, place: Str) -> Meeting {
  from = (time.starts.moment - moment_at(0)).ms() / 60_000
  Meeting { pair, from, to: from + time.length, place }
}

fn expect_screens(model: Model, club: Club) {
  for who, client in club.clients {
    var theirs = List<Meeting>()
    for partner in client.send(Server.partners.overview()).current {
      pair = club.ids.find(partner.standing.id) else panic("one of the three")
      booked = partner.bookings.map(it => as_meeting(pair, it.booked.time, it.booked.place))
      expect is_in(who, pair) and booked == model.upcoming(pair)
      expect partner.proposal.map(sent => sent.times.map(it => as_meeting(pair, it, sent.place)))
        == model.offer(pair)?.meetings
      expect partner.balance.next_length == (booked.first().map(it => it.to - it.from) else 60)
      expect partner.awaiting_minutes.size
        == model.booked.count(it => it.pair == pair and it.to <= model.now < it.to + 14 * a_day)
      expect usual_terms(client, partner.standing.id) == model.usual(who, pair).map(terms_of)
      theirs.extend(booked)
    }

    // This is the harm, whatever the model says.
    for meeting in theirs { expect theirs.count(it => collide(it, meeting)) == 1 }
  }
}

test "whatever three partners do, they get what the model says, and nobody is booked twice" {
  set_time_limit(5m)
  seed = each(0..12)
  play_club(() => {
    var model = Model {}, rng = random.new(seed)
    club = new_club()
    for _ in 0..120 {
      take_step(edit model, club, edit rng)
      expect_screens(model, club)
    }

    expect not model.booked.is_empty()
  })
}
