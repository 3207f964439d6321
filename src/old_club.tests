// old_club/ is a data folder that the program saved in a scene, at commit d357efb. Its languages
// are English, French, Spanish and the two below. Bo and Cy have both declined Ann in Spanish, and
// Cy has since invited her in French and withdrawn.
import calls { Edit }
import server/scenarios { checkpoint }
import ./helpers/accounts { signed_in }
import ./helpers/calendar { wait_until }
import ./helpers/club_members { language_id, listed_as, names_found, names_listed, rename }
import ./helpers/inbox { mail_to }
import ./helpers/pairing { invite_in, overview }
import ./helpers/scenes { play_club_with_plans, play_saved }
import ./helpers/scheduling { propose, proposed, terms }
import ./languages { Wording }
import ./profiles
import ./proposals
import ./rows/language { LanguageName }

with scenarios

const second_english: LanguageName = "Eng\u{200b}lish"
const two_lines: LanguageName = "Old\nNorse"
const saved_files = embed "old_club/"

fn play_old_club(scene: fn()) { play_saved(saved_files, scene) }

test "an old club opens with all of its languages, and with every profile as it was" {
  play_old_club(() => {
    expect names_listed(signed_in("admin")).size == 5
    expect_languages("ann", ["English"], ["Spanish", "French"])
    expect_languages("bo", ["Spanish", "French"], ["English"])
    expect_languages("cy", ["Spanish", "French"], ["English"])
    expect_languages("di", ["Spanish", two_lines], [second_english])
  })
}

fn expect_languages(name: Str, speaks: [Str], learning: [Str]) {
  client = signed_in(name)
  profile = client.send(Server.profiles.mine())
  expect profile.speaks == speaks.map(it => language_id(client, it))
  expect profile.learning == learning.map(it => language_id(client, it))
}

test "a host can retire or rename each of an old club's names, or change just its greeting" {
  play_old_club(() => {
    host = signed_in("admin")
    expect rename(host, second_english, "English") fails e
      and e.message == "English is already on the list."

    name = each(second_english, "English", two_lines)
    (listed, greeted) = (listed_as(host, name), Wording { name, greeting: "Hi" })
    host.send(Server.languages.set_retired(listed.id, true))
    expect host.send(Server.languages.reword(listed.id, Edit.of(listed.wording, greeted)))
      == greeted
    rename(host, name, "English (old)")
    expect listed_as(host, "English (old)").is_retired
  })
}

test "an old club's decline is over if the decliner has since invited, and otherwise goes on" {
  play_old_club(() => {
    ann = signed_in("ann")
    expect overview(ann).declined.map(it => it.name) == ["bo"] and names_found(ann) == ["cy"]
    expect invite_in(ann, "bo", "English", "French") fails e and e.message.contains("30 days")
    invite_in(ann, "cy", "English", "Spanish")
  })
}

test "a club that was saved with plans opens with them" {
  play_club_with_plans(() => {
    expect overview(signed_in("ann")).current.map(it => (it.name, it.plan?.place))
      == [("bo", "The café"), ("cy", "The café")]
  })
}

test "a language that was saved with an invisible name keeps it, but no other can be given one" {
  play_club_with_plans(() => {
    host = signed_in("admin")
    (listed, greeted) = (listed_as(host, "\u{3164}"), Wording { name: "\u{3164}", greeting: "Hi" })
    expect host.send(Server.languages.reword(listed.id, Edit.of(listed.wording, greeted)))
      == greeted
    expect host.send(Server.languages.add(Wording { name: "\u{ad}", greeting: "" })) fails e
      and e.message == "Enter a name."
  })
}

// The program saved club_with_mail/ at commit 7021481, at 18:02 on 8 March, with the relay down.
// Ann and Bo's reminders are waiting, and so are a call-off and then a proposal from Cy to Ann. Ann
// invited Di on 1 March, and withdrew.
const files_with_mail = embed "club_with_mail/"

test "a saved club sends its waiting mail in order, and keeps its limits on mail" {
  play_saved(files_with_mail, idle: 0s, () => {
    since = checkpoint()
    wait_until("2027-03-08 19:00")
    meeting = "is meeting you on:\nTuesday 9 March 2027 at 18:00 EST"
    expect mail_to("bo", since) == ["ann {meeting}"]

    // Only the mails about one partner have an order.
    expect mail_to("ann", since).sorted_by(it => it.starts_with("cy")) == [
      "bo {meeting}",
      "cy has called off your meeting on:\nThursday 11 March 2027 at 10:00 EST",
      "cy has proposed a time to meet.",
    ]

    (ann, cy, later) = (signed_in("ann"), signed_in("cy"), checkpoint())
    with_cy = copy overview(cy).current[0].standing.id
    invite_in(ann, "di", "English", "Spanish")
    propose(cy, with_cy, terms("2027-03-12 11:00"))
    expect mail_to("di", later).is_empty() and mail_to("ann", later).is_empty()

    ann.send(Server.proposals.decline(with_cy, proposed(ann, with_cy)))
    propose(cy, with_cy, terms("2027-03-12 12:00"))
    expect mail_to("ann", later) == ["cy has proposed a time to meet."]
  })
}
