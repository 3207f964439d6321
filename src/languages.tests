import test_tabs { css }
import server/scenarios { anonymous }
import ./account { joined, signed_in }
import ./main { play }

with scenarios

test "a host adds languages, which are listed in order and only once" with test_tabs {
  play(() => {
    tab = signed_in("admin").open_tab("/languages")
    for name in ["Spanish", "Éwé", "French", " spanish "] {
      tab.type("Language name", name)
      tab.click("Add language")
    }

    expect tab.is_visible("Spanish is already on the list.")
    expect tab.texts(css("tbody strong")) == ["Éwé", "French", "Spanish"]
  })
}

test "a member can't change the list, and a visitor can't read it" {
  play(() => {
    adding = Server.languages.add(Wording { name: "Klingon", greeting: "" })
    expect joined("ann").send(adding) fails e and e.kind is :forbidden
    expect anonymous().send(Server.languages.list()) fails e and e.kind is :signed_out
  })
}
