// The bookings that haven't ended, with one partner or with several.
import calls
import widgets/dialog
import ../../src/bookings { Booked }
import ../../src/partners { Partner }
import ./times { time_in_words, zone_in_words }

data Row { partnership_id: Text, name: Text, booked: Booked }

pub view BookingList(partners: List<Partner>) {
  live rows = soonest_first(partners)

  // A note is for all of a proposal's meetings, so it's only shown with the next of them.
  live next_of = Map.of(@rows.reversed(), it => (it.booked.proposal_id, it.booked.time))

  if not @rows.is_empty() {
    <section id="booked">
      <h2>"Booked meetings"</h2>
      <p class="detail">{zone_in_words(partners[0])}</p>
      <ul class="list">
        for row in @rows key (row.partnership_id, row.booked.time.starts.moment) {
          is_next = @next_of.get(row.booked.proposal_id) == row.booked.time
          <BookingRow row={row} has_note={is_next and not row.booked.note.is_blank()}/>
        }
      </ul>
    </section>
  }
}

fn soonest_first(partners: [Partner]) -> List<Row> {
  partners
    .flat_map(partner => partner.bookings.map(it => Row {
      partnership_id: partner.standing.id,
      name: partner.name,
      booked: it.booked,
    }))
    .sorted_by(it => it.booked.time.starts.moment)
}

view BookingRow(row: Row, has_note: Bool) {
  live decision = calls.deciding_on(row.booked)
  live when = time_in_words(row.booked.time.starts)

  <li>
    <div>
      <strong>{@when}</strong>
      <small>
        "With " <bdi>{row.name}</bdi> " · {row.booked.time.length} min · "
        <bdi>{row.booked.place}</bdi>
      </small>
      if has_note {
        <small class="written" dir="auto">{row.booked.note}</small>
      }
    </div>
    <button
      class="ghost small"
      aria-label="Call off {@when}"
      on.click={
        detail = "It's with {row.name}, on {@when}. Your other meetings stay booked."
        if await dialog.confirm(
          "Call off this meeting?",
          detail,
          accept: "Call it off",
          decline: "Keep it",
        ) {
          await Server.bookings.call_off(row.partnership_id, @decision.seen)
        }
      }
    >
      "Call off"
    </button>
  </li>
}
