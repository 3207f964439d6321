// The forms that enter a meeting's minutes, and edit them.
import editing { Draft }
import time
import widgets/dialog
import widgets/toasts
import ../../src/meetings { Entry, Record }
import ../../src/partners { Partner }
import ./entry_day
import ./layout { Field }
import ./partner_parts { language_name, tone }
import ./stopwatch { Reading }

// `timed` is what the timer has, if it was used, and `booked_day` is the day of the booking that
// the minutes seem to be for.
pub view NewEntryDialog(
  partner: Partner,
  timed: Reading? = none,
  booked_day: time.Date? = none,
  on.close,
  on.sent,
) {
  var opened_at = Clock.now()

  // If this followed the partner's entry to another day, the meeting could be entered twice.
  var asked_day = booked_day
  live day = entry_day.booked_or_local(@asked_day, timed?.spoken_at else @opened_at)

  // Typing that was left unsent is put back by this key, so each day that's asked for has its own.
  live form_key: Text = if @asked_day is some(asked) {
    "{partner.standing.id} {asked}"
  } else {
    partner.standing.id
  }

  var draft = Draft<Entry>.blank().preset((edit new) => {
    new.day.set(@day)
    if timed?.minutes is some(minutes) {
      new.minutes.first.set(minutes.first)
      new.minutes.second.set(minutes.second)
    }
  })

  <dialog.Dialog aria-label="New entry" on.close={on.close()}>
    <form
      edits={edit @draft}
      key={@form_key}
      on.submit={
        await Server.meetings.enter(partner.standing.id, form)
        toasts.show("Sent to {partner.name} to confirm.", kind: :success)
        await on.sent()
      }
    >
      <h2>"How did you spend the time?"</h2>
      <p class="muted">"These minutes will count once {partner.name} confirms them."</p>
      <EntryFields partner={partner} entry={edit @draft}/>
      <footer>
        <button type="button" on.click={on.close()}>"Cancel"</button>
        <button class="primary">"Send minutes"</button>
      </footer>
    </form>
  </dialog.Dialog>
}

pub view EditEntryDialog(partner: Partner, record: Record, on.close) {
  var draft = Draft.of(record.entry)

  <dialog.Dialog aria-label="Edit an entry" on.close={on.close()}>
    <form
      edits={edit @draft}
      key={record.id}
      on.submit={
        await Server.meetings.correct(record.id, form)
        on.close()
      }
    >
      <h2>"Edit these minutes"</h2>
      if record.is_confirmed {
        <p class="alert warning">
          "Editing cancels the confirmation. This meeting won't count until {partner.name} confirms your change."
        </p>
      } else {
        <p class="muted">"{partner.name} will be asked to confirm your change."</p>
      }
      <EntryFields partner={partner} entry={edit @draft}/>
      <footer>
        <button type="button" on.click={on.close()}>"Cancel"</button>
        <button class="primary">"Save changes"</button>
      </footer>
    </form>
  </dialog.Dialog>
}

view EntryFields(partner: Partner, edit entry: Draft<Entry>) {
  <div class="pair">
    <div class="panel {tone(partner, :first)}">
      <Field
        label="Minutes in {language_name(partner, :first)}"
        inputmode="numeric"
        value={edit @entry.minutes.first}
        required
      />
    </div>
    <div class="panel {tone(partner, :second)}">
      <Field
        label="Minutes in {language_name(partner, :second)}"
        inputmode="numeric"
        value={edit @entry.minutes.second}
        required
      />
    </div>
  </div>
  <Field label="Day you met" type="date" value={edit @entry.day} required/>
  <Field label="Note (optional)" value={edit @entry.note} placeholder="What you talked about"/>
}
