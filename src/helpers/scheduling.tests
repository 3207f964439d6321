// Proposing, booking and calling off meetings.
import calls { ExportCall, Seen }
import server/scenarios { TestClient }
import /share/fairness { MeetingLength }
import ../bookings { Booked }
import ../club_time { ClubTime }
import ../proposals { OpenProposal, Terms, WeekCount }
import ../state { Place }
import ../usual_time { UsualTime }
import ./calendar { clock_of, day_of }
import ./pairing { shown }

// `start` is in New York, as in "2027-03-09 18:00".
pub fn terms(
  start: Str,
  length: MeetingLength = 60,
  weeks: WeekCount = 1,
  place: Place = "Room 2",
) -> Terms {
  Terms { day: day_of(start[..10]), clock: clock_of(start[11..]), length, weeks, place }
}

// What the form would send as it stands, if it has a day.
pub fn usual_terms(client: TestClient, id: Str) -> Terms? {
  UsualTime { starts, length, place } = try client.send(Server.usual_time.next(id))
  ClubTime { moment: _, day, clock } = try starts
  Terms { day, clock, length, weeks: 1, place }
}

pub fn proposing(client: TestClient, id: Str, typed: Terms) -> ExportCall<()> {
  Server.proposals.send(id, Seen.of(shown(client, id).proposal?.id), typed)
}

pub fn propose(client: TestClient, id: Str, typed: Terms) {
  client.send(proposing(client, id, typed))
}

pub fn proposed(client: TestClient, id: Str) -> Seen<OpenProposal> {
  Seen.of(shown(client, id).proposal else panic("no proposal"))
}

pub fn accepting(client: TestClient, id: Str) -> ExportCall<()> {
  Server.proposals.accept(id, proposed(client, id))
}

pub fn accept(client: TestClient, id: Str) { client.send(accepting(client, id)) }

pub fn book(sender: TestClient, other: TestClient, id: Str, typed: Terms) {
  propose(sender, id, typed)
  accept(other, id)
}

pub fn next_booked(client: TestClient, id: Str) -> Seen<Booked> {
  Seen.of(shown(client, id).bookings[0].booked)
}

pub fn call_off_next(client: TestClient, id: Str) {
  client.send(Server.bookings.call_off(id, next_booked(client, id)))
}

// Each is as `terms` takes it.
pub fn booked_starts(client: TestClient, id: Str) -> List<Text> {
  shown(client, id).bookings.map(it => {
    starts = it.booked.time.starts
    Text("{starts.day} {starts.clock.hour.zero_pad(2)}:{starts.clock.minute.zero_pad(2)}")
  })
}
