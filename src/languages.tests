import tasks
import test_tabs { css }
import server/scenarios { TestClient, anonymous }
import ./helpers/accounts { joined, signed_in }
import ./helpers/club_members { language_id, names_listed, rename }
import ./helpers/scenes { play_club }
import ./main { play }

with scenarios

test "a host adds languages, which are listed in order and only once" with test_tabs {
  play(() => {
    tab = signed_in("admin").open_tab("/languages")
    for name in ["Spanish", "Éwé", "French", " spanish "] {
      tab.type("Language name", name)
      tab.click("Add language")
    }

    expect tab.is_visible("Spanish is already on the list.")
    expect tab.texts(css("tbody strong")) == ["Éwé", "French", "Spanish"]
  })
}

test "a host starts from the common languages, and renames, retires and restores one"
    with test_tabs {
  play(() => {
    host = signed_in("admin")
    tab = host.open_tab("/")
    tab.click("Add languages")
    tab.click("Start with common languages")
    host.send(Server.languages.add_common())
    expect host.send(Server.languages.list()).size == 16

    tab.click("Edit Persian")
    tab.type("Name", "ARABIC")
    tab.click("Save")
    expect tab.has_text(css("dialog"), "Arabic is already on the list.")
    tab.type("Name", "Farsi")
    tab.click("Save")
    tab.click("Retire Farsi")
    expect tab.has_text(css("tr", showing: "Farsi"), "Retired")
    tab.click("Restore Farsi")
    expect not tab.has_text(css("tbody"), "Retired")
  })
}

test "a member can't change the list, and a visitor can't read it" {
  play_club(() => {
    ann = joined("ann")
    (id, klingon) = (language_id(ann, "Spanish"), Wording { name: "Klingon", greeting: "" })
    change = Edit.of(Wording { name: "Spanish", greeting: "Hola" }, klingon)
    expect ann.send(Server.languages.add(klingon)) fails e and e.kind is :forbidden
    expect ann.send(Server.languages.add_common()) fails e and e.kind is :forbidden
    expect ann.send(Server.languages.reword(id, change)) fails e and e.kind is :forbidden
    expect ann.send(Server.languages.set_retired(id, true)) fails e and e.kind is :forbidden
    expect anonymous().send(Server.languages.list()) fails e and e.kind is :signed_out
  })
}

// ## Names

fn add_named(host: TestClient, name: LanguageName) {
  host.send(Server.languages.add(Wording { name, greeting: "" }))
}

const invisible_names: List<LanguageName> = [
  "\u{ad}",
  "\u{ad} \u{a0}\u{200f}",
  "\u{3164}",
  "\u{fe0f}\u{e0041}",
  "\u{2800}",
]

const english_is_taken = "English is already on the list."

test "English can't be listed again with a zero-width space or a full-width E" {
  play_club(() => {
    host = signed_in("admin")
    name: LanguageName = each("Eng\u{200b}lish", "\u{ff25}nglish")
    expect add_named(host, name) fails e and e.message == english_is_taken
    expect rename(host, "French", name) fails e and e.message == english_is_taken
  })
}

test "a name can't have a line break inside it, but keeps its joiners and direction marks" {
  play_club(() => {
    host = signed_in("admin")
    expect add_named(host, "Old\nNorse") fails e and e.kind is :invalid and e.field == "name"

    add_named(host, "\tOld Norse\n")
    expect names_listed(host).has("Old Norse")
    name: LanguageName = each("ترکی\u{200c}آذری", "עברית\u{200f} (Hebrew)")
    add_named(host, name)
    expect names_listed(host).has(name)
  })
}

test "a name with nothing visible in it is refused, as one of only spaces is" {
  play_club(() => {
    host = signed_in("admin")
    for name in invisible_names {
      expect add_named(host, name) fails e and e.message == "Enter a name." and e.field == "name"
      expect rename(host, "French", name) fails e and e.message == "Enter a name."
    }

    add_named(host, "\u{ad}X")
  })
}

test "the common languages skip one that's listed in another form" {
  play(() => {
    host = signed_in("admin")
    add_named(host, "\u{ff25}nglish")
    host.send(Server.languages.add_common())
    expect names_listed(host).size == 16 and not names_listed(host).has("English")
  })
}

test "of two forms of a name that are added at once, one is refused" {
  play(() => {
    host = signed_in("admin")
    names: List<LanguageName> = ["English", "Eng\u{200b}lish"]
    simulate(only: [], () => {
      replies = tasks.map_index(2, i => host.post_call(Server.languages.add(Wording {
        name: names[i],
        greeting: "",
      })))

      expect replies.count(reply => reply.contains("is already on the list")) == 1
      expect names_listed(host).size == 1
    })
  })
}
