import test_tabs { css }
import time
import server/scenarios { wait }
import ./account { joined }
import ./invitations { end_partnership, overview }
import ./meetings { play_pair }
import ./rows/plan { Place }
import ./partners

with scenarios

pub fn plan_at(place: Place) -> Plan {
  Plan { starts: time.parse("2027-03-01T15:00:00Z") else panic("not a time"), place }
}

test "one partner plans a meeting, and the other sees it and calls it off" with test_tabs {
  play_pair((ann, bo, id) => {
    hers = ann.open_tab("/partners/{id}")
    hers.click("Choose a time and place")
    hers.type("When", "2027-02-27T10:30")
    hers.type("Where", "Room 2")
    hers.click("Save plan")
    expect hers.is_visible("That time has already passed.")
    hers.type("When", "2027-03-06T10:30")
    hers.click("Save plan")

    his = bo.open_tab("/")
    expect his.has_text(css(".eyebrow"), "Sat, Mar 6, 10:30")
    his.click("Your meetings with ann")
    expect his.has_text(css(".plan"), "Sat, Mar 6, 10:30") and his.has_text(css(".plan"), "Room 2")
    his.click("Call off")
    his.click("Call it off")
    expect his.is_visible("Choose a time and place")
  })
}

test "a plan shows until the meeting's time is up" with test_tabs {
  play_pair((ann, _, id) => {
    _ = ann.send(Server.plans.save(id, Edit.of(none, some(plan_at("Room 2")))))
    wait(6h + 50m)
    expect ann.open_tab("/partners/{id}").has_text(css(".plan"), "Room 2")
    wait(20m)
    expect ann.open_tab("/partners/{id}").is_visible("Choose a time and place")
  })
}

test "a meeting that has begun can be moved to another place" with test_tabs {
  play_pair((ann, bo, id) => {
    _ = ann.send(Server.plans.save(id, Edit.of(none, some(plan_at("Room 2")))))
    wait(6h + 2m)
    tab = ann.open_tab("/partners/{id}")
    tab.click("Change")
    tab.type("Where", "The café")
    tab.click("Save plan")
    expect bo.send(Server.partners.one(id)).plan == plan_at("The café")
  })
}

test "a plan can keep its time for as long as it's shown, but can't be given one that has passed" {
  play_pair((ann, bo, id) => {
    saved = plan_at("Room 2")
    _ = ann.send(Server.plans.save(id, Edit.of(none, some(saved))))
    ann.send(Server.partners.set_length(id, each(30, 90)))
    (minutes_in, minutes_moved) = (each(-10, 1, 29, 31, 89, 91), each(-5, 0, 5, 120))
    wait(6h + 1m * minutes_in)

    is_shown = not bo.send(Server.partners.one(id)).is_plan_over
    typed = Plan { starts: saved.starts + 1m * minutes_moved, place: "The café" }
    saving = Server.plans.save(id, Edit.of(some(saved), some(typed)))
    if minutes_moved > minutes_in or (minutes_moved == 0 and is_shown) {
      expect bo.send(saving) == typed
    } else {
      expect bo.send(saving) fails e and e.message == "That time has already passed."
    }
  })
}

test "a plan can be up to a year ahead" {
  play_pair((ann, _, id) => {
    today = plan_at("Room 2")
    (too_far, in_range) = (
      Plan { ..today, starts: today.starts + 24h * 366 },
      Plan { ..today, starts: today.starts + 24h * 365 },
    )
    expect ann.send(Server.plans.save(id, Edit.of(none, some(too_far)))) fails e
      and e.message.contains("over a year away")
    expect ann.send(Server.plans.save(id, Edit.of(none, some(in_range)))) == in_range
  })
}

test "a plan isn't changed from a screen that's behind, by a stranger, or by a past partner" {
  play_pair((ann, bo, id) => {
    cafe = plan_at("The café")
    (saving, canceling) =
      (Server.plans.save(id, Edit.of(none, some(cafe))), Server.plans.cancel(id, Seen.of(cafe)))
    _ = ann.send(Server.plans.save(id, Edit.of(none, some(plan_at("Room 2")))))
    expect bo.send(saving) fails e and e.code == "changed_elsewhere"
    expect bo.send(canceling) fails e and e.code == "changed_elsewhere"

    cy = joined("cy")
    expect cy.send(saving) fails e and e.kind is :not_found
    expect cy.send(canceling) fails e and e.kind is :not_found
    end_partnership(ann)
    expect overview(bo).past[0].plan is none
    expect bo.send(saving) fails e and e.kind is :forbidden
  })
}
