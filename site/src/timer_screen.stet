// A timer to put on the table during a meeting. kept_timer.stet has its state, and entry_day.stet
// says which day its minutes are for.
import icons { Icon }
import router
import widgets/dialog
import ../../share/fairness { Split }
import ../../share/sides { Side }
import ../../src/partners { Partner }
import ./balance { LeftOutNote }
import ./entry_day
import ./entry_forms { NewEntryDialog }
import ./kept_timer { kept_timer }
import ./layout { Shell }
import ./partner_parts { language_name, minutes_in_words, tone }
import ./stopwatch { Stopwatch }
import ./times { date_in_words }

view TimerScreen(id: Text) at "/partners/{id}/timer" in Shell {
  live partner = await Server.partners.one(id)

  <title>"Meeting {@partner.name}"</title>
  <header>
    <h1>"Meeting {@partner.name}"</h1>
    <a class="button ghost" href="/partners/{id}"><Icon name={icons.arrow_left}/>"Back"</a>
  </header>
  if @partner.standing.status is :active {
    <Timer partner={@partner}/>
  } else {
    <p class="alert">"You aren't partners at the moment."</p>
  }
}

view Timer(partner: Partner) {
  live timer = kept_timer(partner)
  live booked_day = entry_day.booked_at_last_tap(partner, @timer.watch, @timer.now)
  var is_finishing = false

  <p class="advice" role="status">
    if @timer.is_old {
      day = entry_day.booked_or_local(@booked_day, @timer.watch.since)
      "These minutes are from {date_in_words(day)}"
    } else {
      {advice(partner, @timer.split, @timer.watch, @timer.now)}
    }
  </p>
  if @timer.is_old {
    <p class="timer-foot">
      "Finish and send them, or start over, before you time another meeting."
    </p>
  }
  <Clocks partner={partner} timer={@timer}/>
  <LeftOutNote partner={partner}/>
  if @timer.watch.has_started() {
    <Controls timer={@timer} on.finish={@is_finishing = true}/>
  } else {
    <p class="muted timer-foot">
      "Tap a language whenever you begin speaking it. One device is enough."
    </p>
  }
  if @is_finishing {
    <NewEntryDialog
      partner={partner}
      timed={@timer.watch.reading(@timer.now)}
      booked_day={@booked_day}
      on.close={@is_finishing = false}
      on.sent={
        @timer.clear()
        router.push("/partners/{partner.standing.id}")
      }
    />
  }
}

view Controls(timer: kept_timer, on.finish) {
  <div class="row timer-foot">
    <button
      class="ghost"
      on.click={
        if await dialog.confirm("Set both times back to zero?", accept: "Reset") { timer.clear() }
      }
    >
      "Start over"
    </button>
    <button disabled={timer.watch.speaking is none} on.click={timer.pause()}>
      <Icon name={icons.pause}/>"Pause"
    </button>
    <button
      class="primary"
      on.click={
        timer.pause()
        on.finish()
      }
    >
      "Finish"
    </button>
  </div>
}

view Clocks(partner: Partner, timer: kept_timer) {
  <div class="pair">
    for side in [timer.split.opens, timer.split.opens.other()] {
      <ClockFace
        partner={partner}
        side={side}
        share={timer.split.minutes.on(side)}
        seconds={timer.watch.ms_in(side, timer.now) / 1_000}
        aria-pressed={timer.watch.speaking == side}
        aria-disabled={timer.is_old}
        on.click={timer.tap(side)}
      />
    }
  </div>
}

view ClockFace(partner: Partner, side: Side, share: Int, seconds: Int, ...button) {
  live percent = if share == 0 { 100 } else { min(100, seconds * 100 / (share * 60)) }

  <button class="plain clock {tone(partner, side)}" ...>
    <strong>{language_name(partner, side)}</strong>
    <span class="time">"{seconds / 60}:{(seconds % 60).zero_pad(2)}"</span>
    <span class="track"><span style.width="{@percent}%"></span></span>
    <span>"of {share} min"</span>
  </button>
}

fn advice(partner: Partner, split: Split, watch: Stopwatch, now: Moment) -> Text {
  if not watch.has_started() { return "Open in {language_name(partner, split.opens)}" }
  side = watch.speaking else return "Paused"
  left = split.minutes.on(side) - watch.ms_in(side, now) / 60_000
  if left > 0 {
    return "{minutes_in_words(left)} left in {language_name(partner, side)}"
  }

  other = side.other()
  if watch.ms_in(other, now) < split.minutes.on(other) * 60_000 {
    "Time to switch to {language_name(partner, other)}"
  } else {
    "Both languages have had their time"
  }
}
