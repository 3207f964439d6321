// A pair's stopwatch as this browser keeps it until its minutes are sent, and the split that it's
// timing. timer_screen.stet draws it.
import storage
import ../../share/fairness { Split }
import ../../share/sides { Side }
import ../../src/bookings { ListedBooking }
import ../../src/partners { Partner }
import ./entry_day
import ./stopwatch { Stopwatch, old_after }

pub helper kept_timer(partner: Partner) {
  live stored = storage.slot("timer {partner.standing.id}", Stopwatch())
  live booked_for = booking_to_time(partner, @watch)?.booked.time.starts.moment
  pub var now = Clock.now()
  pub live watch: Stopwatch = @stored.value
  pub live split: Split = split_to_time(partner, @watch)
  pub live is_old: Bool = @watch.is_old(@now)

  task tick {
    run while @watch.has_started()
    restart on @watch

    loop {
      @now = Clock.now()
      await sleep(next_tick(@watch, @now))
    }
  }

  task remember_booking {
    run while @watch.has_started()
    restart on @booked_for

    starts = @booked_for
    if @watch.booked_for != starts { @stored.change(it => it.remember_booking(starts)) }
  }

  pub fn tap(side: Side) {
    pressed_at = Clock.now()
    @now = pressed_at
    day = entry_day.booked_at(partner, pressed_at)
    @stored.change(it => it.tap(side, pressed_at, day))
  }

  pub fn pause() {
    pressed_at = Clock.now()
    @now = pressed_at
    @stored.change(it => it.pause(pressed_at))
  }

  pub fn clear() { @stored.set(Stopwatch()) }
}

// A paused timer has to notice that it's old. One long sleep would end late if the device slept
// too.
fn next_tick(watch: Stopwatch, now: Moment) -> Duration {
  if watch.speaking is not none { return 250ms }
  if watch.is_old(now) { 1h } else { min(30s, old_after - (now - watch.since)) }
}

// It's the pair's next, unless the timer was started on one that has since ended.
fn booking_to_time(partner: Partner, watch: Stopwatch) -> ListedBooking? {
  partner.ended_bookings.first_where(it => it.booked.time.starts.moment == watch.booked_for)
    else partner.bookings.first()
}

fn split_to_time(partner: Partner, watch: Stopwatch) -> Split {
  balance = partner.balance
  booking = booking_to_time(partner, watch) else return balance.next_split
  fairness.suggest(balance.totals, booking.split_length, balance.next_split.opens)
}
