// Asks for the minutes of a booking that has ended.
import calls
import ../../src/bookings { Booked }
import ../../src/partners { Partner }
import ./entry_forms { NewEntryDialog }
import ./partner_parts { PartnerName }
import ./times { day_in_words }

pub view MinutesQuestion(partner: Partner, booked: Booked) {
  live decision = calls.deciding_on(booked)
  live day = day_in_words(booked.time.starts)
  var is_entering = false

  <article class="card attention question">
    <PartnerName partner={partner} detail="How did you spend the time on" unbroken="{@day}?"/>
    <div class="row">
      <button
        class="primary"
        aria-label="Enter minutes with {partner.name} for {@day}"
        on.click={@is_entering = true}
      >
        "Enter minutes"
      </button>
      <button
        class="ghost"
        aria-label="We didn't meet: {partner.name}, {@day}"
        on.click={await Server.bookings.did_not_meet(partner.standing.id, @decision.seen)}
      >
        "We didn't meet"
      </button>
    </div>
  </article>
  if @is_entering {
    <NewEntryDialog
      partner={partner}
      booked_day={booked.time.starts.day}
      on.close={@is_entering = false}
      on.sent={@is_entering = false}
    />
  }
}
