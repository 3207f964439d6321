import test_tabs
import server/scenarios { anonymous, checkpoint }
import ./helpers/accounts { id_of, invited, joined, signed_in }
import ./helpers/inbox { mailed_code }
import ./main { play }
import ./people
import ./reset

test "an admin invites someone as a host, demotes them, and disables them"
    with scenarios, test_tabs {
  play(() => {
    (office, since) = (signed_in("admin").open_tab("/account"), checkpoint())
    office.click("People")
    office.type("Their name", "ann")
    office.type("Their email", "ann@example.com")
    office.type("Their role", "host")
    office.click("Invite")
    anonymous().send(Server.reset.set_password(mailed_code("ann", since), "a-password"))

    ann = signed_in("ann")
    expect ann.send(Server.people.list()).size == 2
    office.click("Manage ann@example.com")
    office.click("Make member")
    expect ann.send(Server.people.list()) fails e and e.kind is :forbidden
    office.click("Manage ann@example.com")
    office.click("Disable")
    expect ann.send(Server.people.list()) fails e and e.kind is :signed_out
  })
}

test "someone whose address has a capital can be invited, and then signs in" with scenarios {
  play(() => {
    (cy, _) = invited("Cy")
    expect cy.send(Server.account.my_name()) == "Cy"
  })
}

// Every scene gets its members in one of these two ways, depending on `anyone_may_join`.
test "joining and being invited give the same member, in any capitals" with scenarios {
  name = "{each("c", "C")}{each("y", "Y")}{each("", ".Lee", "+2")}"
  play(() => {
    client = if each(true, false) { joined(name) } else { invited(name).0 }
    for member in [client, signed_in(name)] { expect member.send(Server.account.my_name()) == name }
    admin = signed_in("admin")
    id = id_of(admin, name)
    expect admin.send(Server.people.list()).filter(it => it.name == name).map(it => it.id) == [id]
  })
}

test "hosts can't give a role, or change their equals or an admin" with scenarios {
  play(() => {
    ((ann, _), _) = (invited("ann", :host), invited("bo", :host))
    inviting = Server.people.invite("cy", "cy@example.com", :host)
    expect ann.send(inviting) fails e and e.kind is :forbidden
    for person in ann.send(Server.people.list()) {
      expect ann.send(Server.people.set_disabled(person.id, true)) fails e and e.kind is :forbidden
    }
  })
}

test "an admin can disable another, even the first, but not themselves" with scenarios {
  play(() => {
    ((ann, ann_id), first) = (invited("ann", :admin), signed_in("admin"))
    ann.send(Server.people.set_disabled(id_of(ann, "admin"), true))
    expect first.send(Server.people.list()) fails e and e.kind is :signed_out
    expect ann.send(Server.people.set_disabled(ann_id, true)) fails e and e.kind is :forbidden
  })
}
