// The clubs that a scene can start from. For an empty one, use `play` in main.tests.
import server/scenarios { TestClient }
import ../languages
import ../main { play, play_with_files }
import ../meetings
import ../proposals { Terms }
import ./accounts { signed_in }
import ./club_members { ann_and_bo, member }
import ./entries { confirm_newest, entry }
import ./pairing { overview, pair_up }
import ./scheduling { book, terms }

// Plays a scene in a club that has the common languages.
pub fn play_club(scene: fn()) {
  play(() => {
    signed_in("admin").send(Server.languages.add_common())
    scene()
  })
}

// Plays a scene with Ann, Bo and the id of their partnership. English, which Ann teaches, is its
// first language, and Spanish is its second.
pub fn play_pair(scene: fn(TestClient, TestClient, Str)) {
  play_club(() => {
    (ann, bo) = ann_and_bo()
    scene(ann, bo, pair_up(ann, bo))
  })
}

// Ann teaches English to both Bo and Cy.
pub data Trio { ann: TestClient, bo: TestClient, cy: TestClient, with_bo: Text, with_cy: Text }

pub fn trio() -> Trio {
  ann = member("ann", speaks: ["English"], learning: ["Spanish", "French"])
  bo = member("bo", speaks: ["Spanish"], learning: ["English"])
  cy = member("cy", speaks: ["French"], learning: ["English"])
  Trio { with_bo: pair_up(ann, bo), with_cy: pair_up(ann, cy), ann, bo, cy }
}

// Ann and Bo have booked 18:00 on 9, 16 and 23 March.
pub fn play_booked(scene: fn(Trio)) {
  play_club(() => {
    club = trio()
    book(club.ann, club.bo, club.with_bo, terms("2027-03-09 18:00", weeks: 3))
    scene(club)
  })
}

// Ann and Bo have booked 45 minutes at 18:00 on 9 and 16 March.
pub fn play_tuesdays(scene: fn(Trio)) {
  play_club(() => {
    club = trio()
    tuesdays = Terms { ..terms("2027-03-09 18:00", length: 45, weeks: 2), note: "Bring a book" }
    book(club.ann, club.bo, club.with_bo, tuesdays)
    scene(club)
  })
}

// Ann and Bo have confirmed 50 and 30. They've booked 90 minutes on 2 March, and 45 on 4 March.
pub fn play_uneven(scene: fn(Trio)) {
  play_club(() => {
    club = trio()
    club.ann.send(Server.meetings.enter(club.with_bo, entry(50, 30)))
    confirm_newest(club.bo, club.with_bo)
    book(club.ann, club.bo, club.with_bo, terms("2027-03-02 18:00", length: 90))
    book(club.ann, club.bo, club.with_bo, terms("2027-03-04 18:00", length: 45))
    scene(club)
  })
}

// ## Clubs that an earlier release saved

// Every scene uses the same idempotency keys, so the club first stays `idle` until the replies that
// it saved have expired.
pub fn play_saved(saved: [(Str, [u8])], idle: Duration = 48h, scene: fn()) {
  paths = saved.map(((name, _)) => Text("data/{name}"))
  var files = List<(Str, [u8])>()
  for i, path in paths { files.push((path, saved[i].1)) }
  play_with_files(files, () => {
    scenarios.wait(idle)
    scene()
  })
}

// The program saved src/club_with_plans/ at commit ef5b3b7. Ann has plans with both Bo and Cy, at
// "The café" on 9 March at 23:00 UTC. It has the common languages, and one whose name is invisible.
const files_with_plans = embed "../club_with_plans/"

pub fn play_club_with_plans(scene: fn()) { play_saved(files_with_plans, scene) }

// Ann has plans with both Bo and Cy, for 9 March at 18:00.
pub fn play_planned(scene: fn(Trio)) {
  play_club_with_plans(() => {
    ids = overview(signed_in("ann")).current.map(it => it.standing.id)
    scene(Trio {
      ann: signed_in("ann"),
      bo: signed_in("bo"),
      cy: signed_in("cy"),
      with_bo: ids[0],
      with_cy: ids[1],
    })
  })
}
