import test_tabs { css }
import server/scenarios
import ./helpers/accounts { joined, signed_in }
import ./helpers/club_members { ann_and_bo, change_profile, language_id, member, names_found }
import ./helpers/pairing { invitation }
import ./helpers/scenes { play_club, play_pair }
import ./languages
import ./people

with scenarios

test "only those who fit both ways are shown, with the best times first" with test_tabs {
  play_club(() => {
    ann = member("ann", speaks: ["English", "German"], learning: ["French", "Spanish"])
    bo = member("bo", speaks: ["Spanish", "Polish"], learning: ["English", "Korean"])
    zed = member("zed", speaks: ["French", "Spanish"], learning: ["German"])
    _ = member("teacher", speaks: ["Spanish"], learning: ["Korean"])
    _ = member("pupil", speaks: ["Korean"], learning: ["English"])
    change_profile(ann, it => { it.free_times = [:mornings, :saturdays] })
    change_profile(bo, it => { it.free_times = [:afternoons, :evenings, :sundays] })
    change_profile(zed, it => { it.free_times = [:saturdays, :sundays] })

    tab = ann.open_tab("/find")
    expect tab.texts(css("article h3")) == ["zed", "bo"]
    expect tab.texts(css(".teach dd")) == ["German", "English"]
    expect tab.texts(css(".learn dd")) == ["French or Spanish", "Spanish"]
    expect tab.texts(css(".detail")) == ["Both free: Saturdays"]
  })
}

test "matches who share as many free times are listed by name" {
  play_club(() => {
    (ann, _) = ann_and_bo()
    for name in ["Cy", "al"] { _ = member(name, speaks: ["Spanish"], learning: ["English"]) }
    expect names_found(ann) == ["al", "bo", "Cy"]
  })
}

test "a newcomer is told why nobody is shown" with test_tabs {
  play_club(() => {
    expect joined("ann").open_tab("/find").has_text(css(".empty"), "List a language that you speak")
  })
}

test "a newcomer is welcomed on their first screen" with test_tabs {
  play_club(() => {
    expect joined("di").open_tab("/").is_visible("Welcome to the club")
  })
}

test "a member is told that nobody new fits, or that they aren't looking" with test_tabs {
  play_pair((ann, _, _) => {
    tab = ann.open_tab("/find")
    expect tab.has_text(css(".empty"), "Nobody new fits both ways yet.")
    change_profile(ann, it => { it.is_looking = false })
    tab.reload()
    expect tab.is_visible("Your profile says that you aren't looking for new partners.")
  })
}

test "someone who isn't looking neither sees nor is seen" {
  play_club(() => {
    (ann, bo) = ann_and_bo()
    (to_bo, to_ann) = (invitation(ann, "bo"), invitation(bo, "ann"))
    change_profile(bo, it => { it.is_looking = false })
    expect names_found(ann).is_empty() and names_found(bo).is_empty()
    expect ann.send(to_bo) fails e and e.kind is :not_found
    expect bo.send(to_ann) fails e and e.kind is :not_found
  })
}

test "a retired language makes no matches" {
  play_club(() => {
    (ann, bo) = ann_and_bo()
    signed_in("admin").send(Server.languages.set_retired(language_id(ann, "Spanish"), true))
    expect names_found(ann).is_empty() and names_found(bo).is_empty()
  })
}

test "a disabled member is neither shown nor counted, until they're enabled" {
  play_club(() => {
    ((ann, _), host) = (ann_and_bo(), signed_in("admin"))
    bo_id = ann.send(Server.matches.list())[0].id
    host.send(Server.people.set_disabled(bo_id, true))
    expect names_found(ann).is_empty()
    expect host.send(Server.languages.list()).sum(it => it.speakers) == 1
    host.send(Server.people.set_disabled(bo_id, false))
    expect names_found(ann) == ["bo"]
  })
}
