// Emails a member when something is waiting for them, since few will open the app every day.
import error
import json { Json }
import smtp
import unicode
import server/backend { Tx }
import server/jobs
import server/mail
import server/store
import ../share/sides { Both, Side }
import ./account
import ./club_time
import ./mail_settings { Mailer }
import ./reminders
import ./state { database, State }

// The kinds of mail. None has minutes, messages, places or notes in it. These names are saved, in
// waiting letters and in `last_mailed`, so they can't change: `accepted` is about an invitation,
// while `booked` and `turned_down` are the two answers to a proposal.
pub table News | subject: Str                    | deed: Str {
  invited      | "You have an invitation"        | "would like to be your language partner."
  accepted     | "You have a new partner"        | "has accepted your invitation."
  minutes      | "You have minutes to confirm"   | "has entered or changed a meeting's minutes."
  proposed     | "You have a proposal to answer" | "has proposed a time to meet."
  booked       | "Your proposal was accepted"    | "has accepted the time that you proposed."
  turned_down  | "Your proposal was declined"    | "has declined the time that you proposed."
  called_off   | "A meeting is called off"       | "has called off your meeting on:"
  reminder     | "You have a meeting soon"       | "is meeting you on:"
}

pub News is Json { is_saved = true }

// What a member can do that's mailed to the other. Once they've answered the other's proposal,
// they're waiting for the next one, so its mail isn't held back.
pub table Event       | news: News   | answers_proposal: Bool {
  invited             | :invited     | false
  accepted_invitation | :accepted    | false
  entered_minutes     | :minutes     | false
  proposed            | :proposed    | false
  countered_proposal  | :proposed    | true
  accepted_proposal   | :booked      | true
  declined_proposal   | :turned_down | true
  called_off          | :called_off  | false
}

// `times` are the starts of the meetings that it's about. A reminder also has its `partnership_id`,
// to look up its booking again as it's sent.
data Letter {
  from_id: Text,
  to_id: Text,
  news: News,
  times: List<Moment> = [],
  partnership_id: Text? = none,
}

Letter is Json { is_saved = true }

data Letters {}

Letters is jobs.Queue {
  name = "news"
  Value = Letter
}

// Without this, someone could fill an inbox by inviting and withdrawing over and over. The kinds
// with no limit each follow from a proposal that the recipient made or accepted.
table News.least_interval(self) -> Duration? {
  :invited                           => 24h * 30
  :accepted or :minutes or :proposed => 12h
  :booked or :turned_down or :called_off or :reminder => none
}

// Its row in `last_mailed`. Letters with the same key share a limit.
fn Letter.limit_key(self) -> (Text, Text, Text) { (@from_id, @to_id, @news.name) }

// Queues a mail about what the caller has just done, unless it's too soon after the last of its
// kind.
pub fn tell(edit db: State, edit tx: Tx, to_id: Str, event: Event, times: [Moment] = []) {
  if event.answers_proposal {
    their_next = Letter { from_id: to_id, to_id: tx.user_id, news: :proposed }
    db.last_mailed.remove(their_next.limit_key())
  }

  letter = Letter { from_id: tx.user_id, to_id, news: event.news, times }
  if letter.news.least_interval() is some(interval) {
    key = letter.limit_key()
    if db.last_mailed.get(key) is some(last) and tx.now < last + interval { return }
    db.last_mailed.put(key, tx.now)
  }

  Letters {}.add(edit tx, to_id, letter)
}

// Each partner gets a letter of their own, so that one who can't be reached doesn't hold up the
// other.
pub fn remind(edit tx: Tx, partnership_id: Str, members: Both<Text>, starts: Moment) {
  for side in Side.all {
    (to_id, from_id) = (members.on(side), members.on(side.other()))
    letter = Letter {
      from_id,
      to_id,
      news: :reminder,
      times: [starts],
      partnership_id: Text(partnership_id),
    }

    Letters {}.add(edit tx, to_id, letter)
  }
}

// Runs until the server stops. account_mail.stet logs what's wrong with the settings.
pub fn send_queued() {
  (mailer, site_url) = (mail_settings.mailer(), mail_settings.site_url()) catch _ { return }
  Letters {}.run_calls(
    database,
    :one_peer,
    job => {
      // This has to count as a failure, and not `again_in`, for a still later letter to wait too.
      if would_overtake(job) { fail error.other("an earlier letter has to go first") }
      send(mailer, site_url, job.value)
    },
    options: jobs.Options { max_concurrent_per_owner: 1 },
  )
}

// Letters that failed are tried again in any order, which could put a call-off after the acceptance
// that followed it.
fn would_overtake(job: jobs.Job<Letter>) -> Bool {
  store.read_state(database.jobs(), queued => {
    queued.stuck(Letters {}, most: queued.count(Letters {})).any(it => {
      (it.value.from_id, it.value.to_id) == (job.value.from_id, job.value.to_id)
        and it.added_at < job.added_at
        and not it.is_given_up
    })
  }) catch _ {
    // After a rollback, one letter that can't be read mustn't stop the rest.
    false
  }
}

fn send(mailer: Mailer, site_url: Href, letter: Letter) {
  db = database.state()
  member = database.members().get(letter.to_id) else return
  if member.disabled or db.profiles.get(letter.to_id)?.wants_mail != true { return }
  if letter.news is :reminder {
    id = letter.partnership_id else panic("`remind` gives every reminder its partnership")
    if not reminders.is_wanted(db, letter.to_id, id, letter.times[0], Clock.now()) { return }
  }

  address =
    smtp.Address.parse_international(member.name) else fail jobs.give_up(error.other("bad address"))
  message = smtp.Mail {
    sender: smtp.Mailbox { name: "Fair Language Partners", address: mailer.sender },
    to: [smtp.Mailbox { name: "", address }],
    subject: letter.news.subject,
    text: text_of(
      letter.news,
      account.name_of(db, letter.from_id),
      site_url,
      times: letter.times.map(club_time.in_words),
    ),
  }

  with mail.Transport = mailer.relay { jobs.require_sent(mail.try_send("", message)) }
}

// Any stranger can send an invitation, so its mail has nothing that they typed. A partner's name is
// kept to one line, so that it can't be laid out as a notice from the club.
fn text_of(news: News, name: Str, site_url: Href, times: [Text] = []) -> Text {
  parts = unicode.split_where(name, c => c.is_unsafe_to_print()).filter(it => not it.is_empty())
  who = if news is :invited { "A member of the club" } else { parts.join(" ") }
  listed = times.map(it => Text("\n{it}")).join("")
  """
    {who} {news.deed}{listed}

    {site_url}

    You can turn these emails off in your profile.
    """
}
