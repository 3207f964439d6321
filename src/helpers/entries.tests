// Entering, confirming and correcting a pair's minutes.
import calls { Edit, Seen }
import time
import server/scenarios { TestClient }
import /share/sides { Both }
import ../meetings { Record }
import ../rows/meeting { Entry, Meeting, Minutes }
import ./pairing { shown }

pub fn entry(first: Minutes, second: Minutes, day: Str = "2027-02-22") -> Entry {
  Entry { day: time.Date.parse(day) else panic("not a date"), minutes: Both { first, second } }
}

pub fn entered(first: Minutes, second: Minutes) -> Meeting {
  Meeting { entry: entry(first, second), entered_by: :first }
}

pub fn newest(client: TestClient, id: Str) -> Record {
  copy client.send(Server.meetings.list(id))[0].record
}

pub fn confirm_newest(client: TestClient, id: Str) {
  client.send(Server.meetings.confirm(Seen.of(newest(client, id))))
}

pub fn correct_newest(client: TestClient, id: Str, corrected: Entry) {
  record = newest(client, id)
  _ = client.send(Server.meetings.correct(record.id, Edit.of(record.entry, corrected)))
}

pub fn counted(client: TestClient, id: Str) -> (Int, Int) {
  Both { first, second } = shown(client, id).balance.totals
  (first, second)
}
