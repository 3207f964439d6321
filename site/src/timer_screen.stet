// A timer to put on the table during a meeting. It's kept on this device until it's sent.
import icons { Icon }
import router
import storage
import widgets/dialog
import ../../share/fairness { Split }
import ../../share/sides { Side }
import ../../src/bookings { ListedBooking }
import ../../src/partners { Partner }
import ./balance { LeftOutNote }
import ./entry_day
import ./entry_forms { NewEntryDialog }
import ./layout { Shell }
import ./partner_parts { language_name, minutes_in_words, tone }
import ./stopwatch { Stopwatch, old_after }
import ./times { date_in_words }

view TimerScreen(id: Text) at "/partners/{id}/timer" in Shell {
  live partner = await Server.partners.one(id)

  <title>"Meeting {@partner.name}"</title>
  <header>
    <h1>"Meeting {@partner.name}"</h1>
    <a class="button ghost" href="/partners/{id}"><Icon name={icons.arrow_left}/>"Back"</a>
  </header>
  if @partner.standing.status is :active {
    <Timer partner={@partner}/>
  } else {
    <p class="alert">"You aren't partners at the moment."</p>
  }
}

view Timer(partner: Partner) {
  live stored = storage.slot("timer {partner.standing.id}", Stopwatch())
  live watch = @stored.value
  live split = split_to_time(partner, @watch)
  live booked_for = booking_to_time(partner, @watch)?.booked.time.starts.moment
  var now = Clock.now()
  var is_finishing = false
  live is_old = @watch.is_old(@now)
  live booked_day = entry_day.booked_at_last_tap(partner, @watch, @now)

  task tick {
    run while @watch.was_tapped()
    restart on @watch

    loop {
      @now = Clock.now()
      await sleep(next_tick(@watch, @now))
    }
  }

  task remember_booking {
    run while @watch != Stopwatch()
    restart on @booked_for

    starts = @booked_for
    if @watch.booked_for != starts {
      @stored.change(it => { it.booked_for = starts })
    }
  }

  fn tap(side: Side) {
    pressed_at = Clock.now()
    @now = pressed_at
    day = entry_day.booked_at(partner, pressed_at)
    @stored.change(it => it.tap(side, pressed_at, day))
  }

  fn pause() {
    pressed_at = Clock.now()
    @now = pressed_at
    @stored.change(it => it.pause(pressed_at))
  }

  <p class="advice" role="status">
    if @is_old {
      "These minutes are from {date_in_words(entry_day.booked_or_local(@booked_day, @watch.since))}"
    } else {
      {advice(partner, @split, @watch, @now)}
    }
  </p>
  if @is_old {
    <p class="timer-foot">
      "Finish and send them, or start over, before you time another meeting."
    </p>
  }
  <div class="pair">
    for side in [@split.opens, @split.opens.other()] {
      <ClockFace
        partner={partner}
        side={side}
        share={@split.minutes.on(side)}
        seconds={@watch.ms_in(side, @now) / 1_000}
        aria-pressed={@watch.speaking == side}
        aria-disabled={@is_old}
        on.click={tap(side)}
      />
    }
  </div>
  <LeftOutNote partner={partner}/>
  if @watch == Stopwatch() {
    <p class="muted timer-foot">
      "Tap a language whenever you begin speaking it. One device is enough."
    </p>
  } else {
    <div class="row timer-foot">
      <button
        class="ghost"
        on.click={
          if await dialog.confirm("Set both times back to zero?", accept: "Reset") {
            @stored.set(Stopwatch())
          }
        }
      >
        "Start over"
      </button>
      <button disabled={@watch.speaking is none} on.click={pause()}>
        <Icon name={icons.pause}/>"Pause"
      </button>
      <button
        class="primary"
        on.click={
          pause()
          @is_finishing = true
        }
      >
        "Finish"
      </button>
    </div>
  }
  if @is_finishing {
    <NewEntryDialog
      partner={partner}
      timed={@watch.reading(@now)}
      booked_day={@booked_day}
      on.close={@is_finishing = false}
      on.sent={
        @stored.set(Stopwatch())
        router.push("/partners/{partner.standing.id}")
      }
    />
  }
}

// A paused timer has to notice that it's old. One long sleep would end late if the device slept
// too.
fn next_tick(watch: Stopwatch, now: Moment) -> Duration {
  if watch.speaking is not none { return 250ms }
  if watch.is_old(now) { 1h } else { min(30s, old_after - (now - watch.since)) }
}

// It's the pair's next, unless the timer was started on one that has since ended.
fn booking_to_time(partner: Partner, watch: Stopwatch) -> ListedBooking? {
  partner.ended_bookings.first_where(it => it.booked.time.starts.moment == watch.booked_for)
    else partner.bookings.first()
}

fn split_to_time(partner: Partner, watch: Stopwatch) -> Split {
  balance = partner.balance
  booking = booking_to_time(partner, watch) else return balance.next_split
  fairness.suggest(balance.totals, booking.split_length, balance.next_split.opens)
}

view ClockFace(partner: Partner, side: Side, share: Int, seconds: Int, ...button) {
  live percent = if share == 0 { 100 } else { min(100, seconds * 100 / (share * 60)) }

  <button class="plain clock {tone(partner, side)}" ...>
    <strong>{language_name(partner, side)}</strong>
    <span class="time">"{seconds / 60}:{(seconds % 60).zero_pad(2)}"</span>
    <span class="track"><span style.width="{@percent}%"></span></span>
    <span>"of {share} min"</span>
  </button>
}

fn advice(partner: Partner, split: Split, watch: Stopwatch, now: Moment) -> Text {
  if watch == Stopwatch() { return "Open in {language_name(partner, split.opens)}" }
  side = watch.speaking else return "Paused"
  left = split.minutes.on(side) - watch.ms_in(side, now) / 60_000
  if left > 0 {
    return "{minutes_in_words(left)} left in {language_name(partner, side)}"
  }

  other = side.other()
  if watch.ms_in(other, now) < split.minutes.on(other) * 60_000 {
    "Time to switch to {language_name(partner, other)}"
  } else {
    "Both languages have had their time"
  }
}
