import test_tabs { css }
import server/scenarios { TestClient }
import ./helpers/accounts { joined, signed_in }
import ./invitations { invitation }
import ./languages { language_id, play_club }
import ./people
import ./profiles { change_profile, member }

with scenarios

// Ann can teach Bo English, and Bo can teach Ann Spanish.
pub fn ann_and_bo() -> (TestClient, TestClient) {
  ann = member("ann", speaks: ["English"], learning: ["Spanish"])
  (ann, member("bo", speaks: ["Spanish"], learning: ["English"]))
}

pub fn names_found(client: TestClient) -> List<Text> {
  client.send(Server.matches.list()).map(it => it.name)
}

test "only those who fit both ways are shown, with the best times first" with test_tabs {
  play_club(() => {
    ann = member("ann", speaks: ["English", "German"], learning: ["French", "Spanish"])
    bo = member("bo", speaks: ["Spanish", "Polish"], learning: ["English", "Korean"])
    zed = member("zed", speaks: ["French", "Spanish"], learning: ["German"])
    _ = member("teacher", speaks: ["Spanish"], learning: ["Korean"])
    _ = member("pupil", speaks: ["Korean"], learning: ["English"])
    change_profile(ann, it => { it.free_times = [:mornings, :saturdays] })
    change_profile(bo, it => { it.free_times = [:afternoons, :evenings, :sundays] })
    change_profile(zed, it => { it.free_times = [:saturdays, :sundays] })

    tab = ann.open_tab("/find")
    expect tab.texts(css("article h3")) == ["zed", "bo"]
    expect tab.texts(css(".teach dd")) == ["German", "English"]
    expect tab.texts(css(".learn dd")) == ["French or Spanish", "Spanish"]
    expect tab.texts(css(".detail")) == ["Both free: Saturdays"]
  })
}

test "matches who share as many free times are listed by name" {
  play_club(() => {
    (ann, _) = ann_and_bo()
    for name in ["Cy", "al"] { _ = member(name, speaks: ["Spanish"], learning: ["English"]) }
    expect names_found(ann) == ["al", "bo", "Cy"]
  })
}

test "a newcomer is told why nobody is shown" with test_tabs {
  play_club(() => {
    expect joined("ann").open_tab("/find").has_text(css(".empty"), "List a language that you speak")
  })
}

test "someone who isn't looking neither sees nor is seen" {
  play_club(() => {
    (ann, bo) = ann_and_bo()
    (to_bo, to_ann) = (invitation(ann, "bo"), invitation(bo, "ann"))
    change_profile(bo, it => { it.is_looking = false })
    expect names_found(ann).is_empty() and names_found(bo).is_empty()
    expect ann.send(to_bo) fails e and e.kind is :not_found
    expect bo.send(to_ann) fails e and e.kind is :not_found
  })
}

test "a retired language makes no matches" {
  play_club(() => {
    (ann, bo) = ann_and_bo()
    signed_in("admin").send(Server.languages.set_retired(language_id(ann, "Spanish"), true))
    expect names_found(ann).is_empty() and names_found(bo).is_empty()
  })
}

test "a disabled member is neither shown nor counted, until they're enabled" {
  play_club(() => {
    ((ann, _), host) = (ann_and_bo(), signed_in("admin"))
    bo_id = ann.send(Server.matches.list())[0].id
    host.send(Server.people.set_disabled(bo_id, true))
    expect names_found(ann).is_empty()
    expect host.send(Server.languages.list()).sum(it => it.speakers) == 1
    host.send(Server.people.set_disabled(bo_id, false))
    expect names_found(ann) == ["bo"]
  })
}
