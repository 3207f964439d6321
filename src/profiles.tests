import test_tabs { css }
import server/scenarios
import ./helpers/accounts { joined, signed_in }
import ./helpers/club_members { change_profile, language_id, member }
import ./helpers/scenes { play_club }
import ./helpers/screens { pick_language }
import ./languages { Wording }

with scenarios

test "a member fills in their profile, and is told of a language that's in both lists"
    with test_tabs {
  play_club(() => {
    tab = joined("ann").open_tab("/profile")
    pick_language(tab, "Languages you speak well", "English")
    pick_language(tab, "Languages you speak well", "French")
    pick_language(tab, "Languages you're learning", "French")
    tab.click("Saturdays")
    tab.type("Your name", "Ann Lee")
    tab.click("Save profile")
    expect tab.has_text(css("form"), "A language can't be in both lists.")

    tab.press_in("Languages you speak well", "backspace")
    tab.click("Save profile")
    tab.visit("/profile")
    expect tab.count(css(".chip")) == 2
    expect tab.has_text(css(".teach .chip"), "English")
      and tab.has_text(css(".learn .chip"), "French")
    expect tab.is_checked("Saturdays") and not tab.is_checked("Sundays")
    expect tab.value("Your name") == "Ann Lee"
  })
}

test "a language that's unknown, repeated or retired can't be added, but a retired one can be kept" {
  play_club(() => {
    (ann, bo) = (member("ann", speaks: ["Polish"]), member("bo"))
    (polish, french) = (language_id(ann, "Polish"), language_id(ann, "French"))
    signed_in("admin").send(Server.languages.set_retired(polish, true))
    change_profile(ann, it => { it.learning = [french] })

    expect change_profile(bo, it => { it.learning = [polish] }) fails e
      and e.message == "The club no longer offers Polish."
    expect change_profile(bo, it => { it.speaks = [french, french] }) fails e
      and e.message == "French is listed twice."
    expect change_profile(bo, it => { it.speaks = ["elvish"] }) fails e
      and e.message == "Choose languages from the club's list."
  })
}

test "each list holds eight languages, and no more" {
  play_club(() => {
    signed_in("admin").send(Server.languages.add(Wording { name: "Welsh", greeting: "Helo" }))
    ann = joined("ann")
    ids = ann.send(Server.languages.list()).map(it => it.id)
    change_profile(ann, it => {
      it.speaks = ids[..8]
      it.learning = ids[8..16]
    })

    too_many = "Choose up to 8 languages for each list."
    expect change_profile(ann, it => it.speaks.push(ids[16])) fails e and e.message == too_many
    expect change_profile(ann, it => it.learning.push(ids[16])) fails e and e.message == too_many

    saved = ann.send(Server.profiles.mine())
    expect saved.speaks == ids[..8] and saved.learning == ids[8..16]
  })
}

test "a host sees how many members speak and are learning each language" with test_tabs {
  play_club(() => {
    _ = member("ann", speaks: ["English"], learning: ["Spanish"])
    _ = member("bo", speaks: ["Spanish"], learning: ["English"])
    _ = member("cy", speaks: ["English"], learning: ["Spanish"])
    tab = signed_in("admin").open_tab("/languages")
    expect tab.texts(css("tr", showing: "English"))[0].starts_with("English Hello 2 1 ")
    expect tab.texts(css("tr", showing: "Spanish"))[0].starts_with("Spanish Hola 1 2 ")
  })
}

test "the free times' boxes line up in columns on a phone, with each label on one line"
    with test_tabs {
  play_club(() => {
    tab = joined("ann").open_tab("/profile")
    for (width, columns) in [(320, 1), (390, 1), (430, 1), (600, 2)] {
      tab.resize(width, 800)
      boxes = tab.bounding_boxes(css(".choices input"))
      for i, box in boxes { expect box.x == boxes[i % columns].x }
      labels = tab.bounding_boxes(css(".choices label"))
      expect labels.size == 5 and labels.all(it => it.height == labels[4].height)
    }
  })
}
