import test_tabs { css }
import server/scenarios { wait }
import ./helpers/accounts { joined, signed_in }
import ./helpers/calendar { wait_until }
import ./helpers/pairing { end_partnership, overview, pair_up, shown }
import ./helpers/scenes { Trio, play_planned }
import ./helpers/scheduling { book, booked_starts, propose, terms }
import ./partners

with scenarios

const plan_line = "Not agreed Tue, Mar 9, 2027, 6:00 PM · The café"

test "an old plan shows as not agreed, and either partner calls it off" with test_tabs {
  play_planned(club => {
    hers = club.ann.open_tab("/")
    expect hers.texts(css(".plan p")) == [plan_line, plan_line] and hers.count(css("#booked")) == 0

    his = club.bo.open_tab("/partners/{club.with_bo}")
    expect his.texts(css(".plan p")) == [plan_line]
    his.click("Call off your plan with ann")
    his.click("Call it off")
    expect his.count(css(".plan")) == 0
    expect overview(club.ann).current.map(it => it.plan is none) == [true, false]
  })
}

test "a plan shows until the meeting's time is up, by the pair's own length" with test_tabs {
  play_planned(club => {
    (ann, id) = (club.ann, club.with_bo)
    book(ann, club.bo, id, terms("2027-03-10 18:00", length: each(30, 90)))
    wait_until("2027-03-09 18:50")
    expect ann.open_tab("/partners/{id}").texts(css(".plan p")) == [plan_line]
    wait(20m)
    expect ann.open_tab("/partners/{id}").count(css(".plan")) == 0
  })
}

test "a plan holds no time, and goes for good when its partnership ends" {
  play_planned(club => {
    Trio { ann, bo, cy: _, with_bo, with_cy } = club
    book(ann, bo, with_bo, terms("2027-03-09 18:00", weeks: 3))
    expect booked_starts(ann, with_bo).size == 3 and shown(ann, with_bo).plan is not none

    end_partnership(bo)
    expect overview(bo).past[0].plan is none
    propose(ann, with_cy, terms("2027-03-16 18:00"))
    expect pair_up(ann, bo) == with_bo
    expect booked_starts(ann, with_bo).is_empty() and shown(ann, with_bo).plan is none
  })
}

test "a plan isn't called off from a screen that shows another, or by a stranger" {
  play_planned(club => {
    (id, plan) = (club.with_bo, shown(club.bo, club.with_bo).plan else panic("no plan"))
    expect club.bo.send(Server.plans.cancel(id, Seen.of(Plan { ..plan, place: "Room 2" }))) fails e
      and e.code == "changed_elsewhere"
    for stranger in [club.cy, joined("di"), signed_in("admin")] {
      expect stranger.send(Server.plans.cancel(id, Seen.of(plan))) fails e and e.kind is :not_found
      expect stranger.send(Server.partners.one(id)) fails e and e.kind is :not_found
    }

    expect shown(club.ann, id).plan == plan
  })
}
