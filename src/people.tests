import test_tabs { BrowserTab, css }
import server/scenarios { anonymous, checkpoint }
import ./helpers/accounts { id_of, invited, joined, signed_in }
import ./helpers/inbox { mailed_code }
import ./main { play }
import ./reset

// Returns the code that's mailed to them.
fn invite_by_form(office: BrowserTab, name: Str, role: Role = :member) -> Text {
  since = checkpoint()
  office.type("Their name", name)
  office.type("Their email", "{name}@example.com")
  office.type("Their role", role.name)
  office.click("Invite")
  mailed_code(name, since)
}

test "an admin invites someone as a host, demotes them, and disables them"
    with scenarios, test_tabs {
  play(() => {
    office = signed_in("admin").open_tab("/account")
    office.click("People")
    anonymous().send(Server.reset.set_password(invite_by_form(office, "ann", :host), "a-password"))

    ann = signed_in("ann")
    expect ann.send(Server.people.list()).size == 2
    office.click("Manage ann@example.com")
    office.click("Make member")
    expect ann.send(Server.people.list()) fails e and e.kind is :forbidden
    office.click("Manage ann@example.com")
    office.click("Disable")
    expect ann.send(Server.people.list()) fails e and e.kind is :signed_out
  })
}

test "deleting someone who was invited ends their link, and frees their address"
    with scenarios, test_tabs {
  play(() => {
    office = signed_in("admin").open_tab("/people")
    first_code = invite_by_form(office, "di")
    office.click("Manage di@example.com")
    office.click("Delete")
    expect office.texts(css("tbody strong")) == ["Admin"]
    expect anonymous().send(Server.reset.set_password(first_code, "a-password")) fails e
      and e.message == "This link has been used or has expired."

    anonymous().send(Server.reset.set_password(invite_by_form(office, "di"), "a-password"))
    expect signed_in("di").send(Server.account.my_name()) == "di"
  })
}

test "a member is refused the hosts' screens, and is told of an address that has nothing"
    with scenarios, test_tabs {
  play(() => {
    tab = joined("ann").open_tab("/languages")
    expect tab.is_visible("Only a host can manage the list.") and not tab.is_visible("Add language")
    tab.visit("/people")
    expect tab.is_visible("You don't have permission to do that.")
    tab.visit("/nowhere")
    expect tab.is_visible("There's nothing at this address.")
  })
}

test "someone whose address has a capital can be invited, and then signs in" with scenarios {
  play(() => {
    (cy, _) = invited("Cy")
    expect cy.send(Server.account.my_name()) == "Cy"
  })
}

// Every scene gets its members in one of these two ways, depending on `anyone_may_join`.
test "joining and being invited give the same member, in any capitals" with scenarios {
  name = "{each("c", "C")}{each("y", "Y")}{each("", ".Lee", "+2")}"
  play(() => {
    client = if each(true, false) { joined(name) } else { invited(name).0 }
    for member in [client, signed_in(name)] { expect member.send(Server.account.my_name()) == name }
    admin = signed_in("admin")
    id = id_of(admin, name)
    expect admin.send(Server.people.list()).filter(it => it.name == name).map(it => it.id) == [id]
  })
}

test "hosts can't give a role, or change their equals or an admin" with scenarios {
  play(() => {
    ((ann, _), _) = (invited("ann", :host), invited("bo", :host))
    inviting = Server.people.invite("cy", "cy@example.com", :host)
    expect ann.send(inviting) fails e and e.kind is :forbidden
    for person in ann.send(Server.people.list()) {
      expect ann.send(Server.people.set_disabled(person.id, true)) fails e and e.kind is :forbidden
    }
  })
}

test "an admin can disable another, even the first, but not themselves" with scenarios {
  play(() => {
    ((ann, ann_id), first) = (invited("ann", :admin), signed_in("admin"))
    ann.send(Server.people.set_disabled(id_of(ann, "admin"), true))
    expect first.send(Server.people.list()) fails e and e.kind is :signed_out
    expect ann.send(Server.people.set_disabled(ann_id, true)) fails e and e.kind is :forbidden
  })
}
