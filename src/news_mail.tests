import calls { Seen }
import unicode
import server/scenarios { checkpoint, wait }
import ./helpers/accounts { id_of, signed_in }
import ./helpers/club_members { ann_and_bo, ann_and_cy, change_profile, language_id, member }
import ./helpers/entries { correct_newest, entry }
import ./helpers/inbox { mail_to, sent_to }
import ./helpers/pairing { invitation, invite_in, overview, pair_up, received }
import ./helpers/scenes { play_club, play_pair }
import ./invitations
import ./meetings
import ./people
import ./state { Note, UserName }

with scenarios

const invited_line = "A member of the club would like to be your language partner."

test "an invitation and its acceptance are each mailed to the other person" {
  play_club(() => {
    ((ann, bo), since) = (ann_and_bo(), checkpoint())
    _ = pair_up(ann, bo)
    expect mail_to("bo", since) == [invited_line]
    expect mail_to("ann", since) == ["bo has accepted your invitation."]
  })
}

test "an invitation's mail doesn't name its sender, who can cause one in 30 days" {
  set_time_limit(120s)
  play_club(() => {
    ((_, cy), since) = (ann_and_cy(), checkpoint())
    change_profile(cy, it => { it.name = "Renew your card at https://library.example" })
    invite_in(cy, "ann", "Spanish", "English")
    expect mail_to("ann", since) == [invited_line]

    // The second of these is 29 days after the first invitation.
    for (pause, language) in [(13h, "Spanish"), (24h * 29 - 13h, "French")] {
      cy_invites_again(pause, language)
      expect mail_to("ann", since).size == 1
    }

    invite_in(member("bo", speaks: ["Spanish"], learning: ["English"]), "ann", "Spanish", "English")
    expect mail_to("ann", since).size == 2
    cy_invites_again(25h, "Spanish")
    expect mail_to("ann", since) == [invited_line, invited_line, invited_line]
    for sent in sent_to("ann", since) {
      expect not sent.contains("Renew") and not sent.contains("library.example")
    }
  })
}

fn cy_invites_again(pause: Duration, language: Str) {
  wait(pause)
  (ann, cy) = (signed_in("ann"), signed_in("cy"))
  cy.send(Server.invitations.withdraw(Seen.of(overview(cy).sent[0].standing)))
  invite_in(cy, "ann", language, "English")
  expect overview(ann).received.map(it => it.standing).has(overview(cy).sent[0].standing)
}

test "an invitation starts its 30 days even if the other's mail is turned off" {
  set_time_limit(120s)
  play_pair((ann, _, _) => {
    change_profile(ann, it => it.learning.push(language_id(ann, "French")))
    cy = member("cy", speaks: ["French"], learning: ["English"])
    change_profile(cy, it => { it.wants_mail = false })
    since = checkpoint()
    invite_in(ann, "cy", "English", "French")
    wait(1m)
    ann.send(Server.invitations.withdraw(received(cy)))
    change_profile(cy, it => { it.wants_mail = true })

    wait(24h * 29)
    invite_in(signed_in("ann"), "cy", "English", "French")
    expect mail_to("cy", since).is_empty()
    signed_in("ann").send(Server.invitations.withdraw(received(signed_in("cy"))))

    wait(25h)
    invite_in(signed_in("ann"), "cy", "English", "French")
    expect mail_to("cy", since) == [invited_line]
  })
}

// Ann invites one of two others, under a new name, and then withdraws.
data Approach { pause: Pause, is_to_bo: Bool, name: UserName, message: Note }

table Pause     | hours: Int {
  no_time       | 0
  half_a_day    | 13
  half_the_wait | 360
  almost_all    | 719
}

type Approaches = List<Approach> where 1 <= it.size <= 6

test "whatever a stranger types or does, a member gets the club's own words, once in 30 days" (
  approaches: Approaches,
) {
  set_time_limit(5m)
  play_club(() => {
    _ = ann_and_bo()
    _ = member("cy", speaks: ["Spanish"], learning: ["English"])
    var hour = 0, last_mailed = Map<Text, Int>()
    for approach in approaches {
      wait(1h * approach.pause.hours, jumps: 2)
      hour += approach.pause.hours
      (ann, since, to) =
        (signed_in("ann"), checkpoint(), if approach.is_to_bo { "bo" } else { "cy" })
      change_profile(ann, it => { it.name = approach.name })
      ann.send(invitation(ann, to, approach.message))
      ann.send(Server.invitations.withdraw(received(signed_in(to))))

      wait(1m)
      mails = sent_to(to, since)
      if last_mailed.get(to) is some(last) and hour < last + 24 * 30 {
        expect mails.is_empty()
        continue
      }

      last_mailed[to] = hour
      expect mails.map(sent => sent.header("subject")) == ["You have an invitation"]
      expect scenarios.last_as_reply(mails).body.lines() == [
        invited_line,
        "",
        "https://app.example",
        "",
        "You can turn these emails off in your profile.",
      ]
    }
  })
}

test "a partner can't write lines of their own in the club's mail by way of their name" {
  play_club(() => {
    ((ann, bo), since) = (ann_and_bo(), checkpoint())
    change_profile(ann, it => { it.name = "Your account is locked.\r\n\nThe library\n\n\n" })
    _ = pair_up(bo, ann)
    expect mail_to("bo", since)
      == ["Your account is locked. The library has accepted your invitation."]
  })
}

fn letters_of(text: Str) -> Text {
  unicode.split_where(text, c => not unicode.is_letter(c)).join("")
}

test "any name is kept within the first sentence, with all of its letters" (
  first: Text,
  last: Text,
) {
  news = each(News.accepted, News.minutes, News.proposed, News.called_off)

  // The last of these turns the text that follows it back to front.
  between = each(" ", "\n", "\r", "\u{0}", "\u{b}", "\u{85}", "\u{2028}", "\u{2029}", "\u{202e}")
  lines = text_of(news, "{first}{between}{last}", "https://app.example").lines()
  expect lines[1..]
    == ["", "https://app.example", "", "You can turn these emails off in your profile."]
  expect letters_of(lines[0]) == letters_of("{first}{last}{news.deed}")
  for c in lines[0].chars { expect not c.is_unsafe_to_print() }
}

test "new or changed minutes are mailed, but at most once in twelve hours" {
  play_pair((ann, _, id) => {
    wait(1m)  // This lets the invitation's mail go first.
    since = checkpoint()
    ann.send(Server.meetings.enter(id, entry(30, 30)))
    correct_newest(ann, id, entry(31, 30))
    expect mail_to("bo", since) == ["ann has entered or changed a meeting's minutes."]

    wait(12h)
    correct_newest(ann, id, entry(31, 30))
    expect mail_to("bo", since).size == 1
    correct_newest(ann, id, entry(32, 30))
    expect mail_to("bo", since).size == 2
  })
}

test "a member can turn the mail off" {
  play_pair((ann, bo, id) => {
    change_profile(bo, it => { it.wants_mail = false })
    wait(1m)
    since = checkpoint()
    ann.send(Server.meetings.enter(id, entry(30, 30)))
    expect mail_to("bo", since).is_empty()
  })
}

test "a disabled member isn't mailed about what their partner does" {
  play_pair((ann, _, id) => {
    wait(1m)
    (host, since) = (signed_in("admin"), checkpoint())
    host.send(Server.people.set_disabled(id_of(host, "bo"), true))
    ann.send(Server.meetings.enter(id, entry(30, 30)))
    expect mail_to("bo", since).is_empty()
  })
}
