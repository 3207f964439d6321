import random
import tasks
import test_tabs { BrowserTab, css }
import server/scenarios { TestClient, becomes_true, move_clock, wait }
import ../share/sides { Side }
import ./helpers/accounts { id_of, signed_in }
import ./helpers/club_members {
  ann_and_bo, ann_and_cy, change_profile, language_id, member, names_found,
}
import ./helpers/entries { confirm_newest, correct_newest, entry }
import ./helpers/pairing { end_partnership, invitation, invite_in, overview, pair_up, received }
import ./helpers/scenes { play_club, play_pair }
import ./helpers/screens { totals_shown }
import ./languages
import ./meetings
import ./partners { Overview }
import ./people

with scenarios

test "only the person who was invited answers, and only the sender withdraws" {
  play_club(() => {
    (ann, bo) = ann_and_bo()
    ann.send(invitation(ann, "bo"))
    seen = received(bo)
    expect ann.send(Server.invitations.accept(seen)) fails e and e.kind is :forbidden
    expect ann.send(Server.invitations.decline(seen)) fails e and e.kind is :forbidden
    expect bo.send(Server.invitations.withdraw(seen)) fails e and e.kind is :forbidden
    expect bo.send(Server.partners.end(seen)) fails e and e.kind is :forbidden
    expect signed_in("admin").send(Server.invitations.accept(seen)) fails e and e.kind is :not_found

    bo.send(Server.invitations.accept(seen))
    expect overview(ann).current.map(it => it.name) == ["bo"] and names_found(ann).is_empty()
  })
}

test "an invitation has to fit both ways at the time that it's sent" {
  play_club(() => {
    (ann, bo) = ann_and_bo()
    bo_id = id_of(signed_in("admin"), "bo")
    (english, spanish) = (language_id(ann, "English"), language_id(ann, "Spanish"))
    for you_teach in [copy spanish, copy english] {
      offer = Offer { you_teach, you_learn: english, message: "" }
      expect ann.send(Server.invitations.send(bo_id, offer)) fails e
        and e.message.contains("don't fit")
    }

    to_self =
      Server.invitations.send(bo_id, Offer { you_teach: spanish, you_learn: english, message: "" })
    expect bo.send(to_self) fails e and e.kind is :not_found

    out_of_date = invitation(ann, "bo")
    change_profile(bo, it => { it.learning = [] })
    expect ann.send(out_of_date) fails e and e.message.contains("isn't among your matches")
  })
}

test "two people who invite each other at once get one invitation" {
  play_club(() => {
    simulate(only: [], () => {
      (ann, bo) = ann_and_bo()
      sending = [(copy ann, invitation(ann, "bo")), (copy bo, invitation(bo, "ann"))]
      replies = tasks.map_index(2, i => sending[i].0.post_call(sending[i].1))
      expect replies.count(reply => reply.contains("already invited you")) == 1
      expect overview(ann).sent.size + overview(ann).received.size == 1
    })
  })
}

test "a withdrawn invitation can't be accepted, even after another is sent" {
  play_club(() => {
    (ann, bo) = ann_and_bo()
    ann.send(invitation(ann, "bo"))
    seen = received(bo)
    ann.send(Server.invitations.withdraw(seen))
    expect bo.send(Server.invitations.accept(seen)) fails e
      and e.message == "That invitation was withdrawn."
    expect overview(bo) == Overview {}

    wait(1s)
    ann.send(invitation(ann, "bo"))
    expect bo.send(Server.invitations.accept(seen)) fails e and e.code == "changed_elsewhere"
  })
}

test "someone who was declined has to wait 30 days, but the other doesn't" {
  play_club(() => {
    (ann, bo) = ann_and_bo()
    asking = invitation(ann, "bo")
    ann.send(asking)
    bo.send(Server.invitations.decline(received(bo)))
    expect names_found(ann).is_empty() and names_found(bo) == ["ann"]
    expect overview(ann).declined.size == 1 and overview(bo) == Overview {}

    wait(719h)
    expect signed_in("ann").send(asking) fails e and e.message.contains("30 days")
    wait(1h)
    expect overview(signed_in("ann")) == Overview {}
    signed_in("ann").send(asking)
  })
}

fn after_cy_declines() -> (TestClient, TestClient) {
  (ann, cy) = ann_and_cy()
  invite_in(ann, "cy", "English", "Spanish")
  cy.send(Server.invitations.decline(received(cy)))
  (ann, cy)
}

test "someone who declined, and then became a partner in other languages, is listed once"
    with test_tabs {
  play_club(() => {
    (ann, cy) = after_cy_declines()
    invite_in(cy, "ann", "French", "English")
    ann.send(Server.invitations.accept(received(ann)))
    expect ann.open_tab("/").texts(css(".person h3, .person p")) == ["cy", "You're level"]

    end_partnership(cy)
    invite_in(ann, "cy", "English", each("Spanish", "French"))
    expect overview(cy).received.size == 1
  })
}

test "the decliner's own invitation ends the wait for good, and a later decline starts another" {
  play_club(() => {
    (ann, cy) = after_cy_declines()
    expect invite_in(ann, "cy", "English", "French") fails e and e.message.contains("30 days")
    invite_in(cy, "ann", "French", "English")
    cy.send(Server.invitations.withdraw(received(ann)))
    expect overview(ann) == Overview {} and names_found(ann) == ["cy"]

    invite_in(ann, "cy", "English", "French")
    ann.send(Server.invitations.withdraw(received(cy)))
    expect overview(ann) == Overview {} and names_found(ann) == ["cy"]

    wait(48h)
    invite_in(ann, "cy", "English", "French")
    cy.send(Server.invitations.decline(received(cy)))
    expect overview(ann).declined.size == 1
    wait(719h)
    expect invite_in(signed_in("ann"), "cy", "English", "Spanish") fails e
      and e.message.contains("30 days")
    wait(1h)
    invite_in(signed_in("ann"), "cy", "English", "Spanish")
  })
}

test "setting the clock back doesn't bring a decline back, or end one" {
  play_club(() => {
    (ann, cy) = after_cy_declines()
    move_clock(-1h)
    invite_in(cy, "ann", "French", "English")
    cy.send(Server.invitations.withdraw(received(ann)))
    expect overview(ann) == Overview {}

    move_clock(-1h)
    invite_in(ann, "cy", "English", "Spanish")
    cy.send(Server.invitations.decline(received(cy)))
    expect overview(ann).declined.size == 1 and names_found(ann).is_empty()
  })
}

test "the wait isn't ended by an invitation that's refused, or one with someone else" {
  play_club(() => {
    (ann, cy) = after_cy_declines()
    expect invite_in(cy, "ann", "German", "English") fails e and e.message.contains("don't fit")
    _ = pair_up(cy, member("di", speaks: ["English"], learning: ["Spanish"]))
    _ = pair_up(member("bo", speaks: ["Spanish"], learning: ["English"]), ann)
    expect overview(ann).declined.map(it => it.name) == ["cy"]
    expect invite_in(ann, "cy", "English", "French") fails e and e.message.contains("30 days")
  })
}

test "an invitation that came to nothing doesn't let its sender keep watch on the other" {
  play_club(() => {
    (ann, bo) = ann_and_bo()
    ann.send(invitation(ann, "bo"))
    seen = received(bo)
    if each(true, false) {
      ann.send(Server.invitations.withdraw(seen))
    } else {
      bo.send(Server.invitations.decline(seen))
      wait(720h)
    }

    change_profile(signed_in("bo"), it => {
      it.name = "A new name"
      it.is_looking = false
    })

    expect signed_in("ann").send(Server.partners.one(seen.value.id)) fails e
      and e.kind is :not_found
    expect overview(signed_in("ann")) == Overview {}
  })
}

test "an invitation from someone who has left can't be accepted" {
  play_club(() => {
    ((ann, bo), host) = (ann_and_bo(), signed_in("admin"))
    ann.send(invitation(ann, "bo"))
    host.send(Server.people.set_disabled(id_of(host, "ann"), true))
    expect bo.send(Server.invitations.accept(received(bo))) fails e
      and e.message.contains("left the club")
  })
}

test "an invitation outlasts a change of profile, and the retiring of its language" {
  play_club(() => {
    (ann, bo) = ann_and_bo()
    ann.send(invitation(ann, "bo"))
    change_profile(ann, it => { it.speaks = [] })
    signed_in("admin").send(Server.languages.set_retired(language_id(ann, "Spanish"), true))

    seen = received(bo)
    bo.send(Server.invitations.accept(seen))
    ann.send(Server.meetings.enter(seen.value.id, entry(40, 20)))
    confirm_newest(bo, seen.value.id)
    expect overview(ann).current[0].balance.totals == Both { first: 40, second: 20 }
  })
}

test "partners who start again get the same partnership, whoever invites" {
  play_club(() => {
    (ann, bo) = ann_and_bo()
    id = pair_up(ann, bo)
    end_partnership(bo)
    expect overview(ann).past.size == 1 and overview(ann).current.is_empty()
    expect pair_up(bo, ann) == id
  })
}

test "the same two people in other languages get a new partnership" {
  play_club(() => {
    (ann, bo) = ann_and_bo()
    (id, french) = (pair_up(ann, bo), language_id(ann, "French"))
    end_partnership(bo)
    change_profile(ann, it => { it.learning = [french] })
    change_profile(bo, it => { it.speaks = [french] })
    expect pair_up(ann, bo) != id
    expect overview(ann).current[0].languages.second.name == "French"
  })
}

// ## Against a model

// Ann always teaches English, and Bo teaches one of these.
table Taught | title: Str {
  spanish    | "Spanish"
  french     | "French"
}

type Who = ann | bo
type Move = invite(Taught) | accept | decline | withdraw | end | meet
data Invitation { sender: Who, taught: Taught }

// Two members' history, as NOTES.md describes it.
data Model {
  day: Int = 0,
  open: Invitation? = none,
  are_partners: Bool = false,
  refusals: List<(Who, Int)> = [],  // who was declined, and on which day
  meetings: List<Taught> = [],
  begun: List<Taught> = [],
}

fn Model.has_to_wait(self, who: Who) -> Bool {
  @refusals.any(((refused, day)) => refused == who and @day < day + 30)
}

fn Model.allows(self, who: Who, move: Move) -> Bool {
  match move {
    :invite(_) => @open is none and not @has_to_wait(who)
    :accept | :decline => not @are_partners and @open is some(open) and open.sender != who
    :withdraw => not @are_partners and @open?.sender == who
    :end | :meet => @are_partners
  }
}

fn Model.make(edit self, who: Who, move: Move) {
  if move is :invite(taught) {
    @open = Invitation { sender: who, taught }
    @refusals.retain(((refused, _)) => refused == who)
    return
  }

  open = @open else panic("the other moves need an invitation")
  if move is :decline { @refusals.push((open.sender, @day)) }
  if move is :accept and not @begun.has(open.taught) { @begun.push(open.taught) }
  if move is :meet { @meetings.push(open.taught) }
  @are_partners = move is :accept | :meet
  if not @are_partners { @open = none }
}

// The same two on the server.
data Couple {
  ids: List<Text>,
  clients: List<TestClient>,
  latest: Standing = Standing { id: "", status: :invited, since: Moment.epoch() },
  meetings: Int = 0,
}

fn Couple.make(edit self, who: Who, move: Move) {
  (me, other) = (copy @clients[Int(who)], copy @clients[1 - Int(who)])
  match move {
    :invite(taught) => {
      ids = [language_id(me, "English"), language_id(me, taught.title)]
      offer = Offer { you_teach: ids[Int(who)], you_learn: ids[1 - Int(who)], message: "" }
      me.send(Server.invitations.send(@ids[1 - Int(who)], offer))
      @latest = received(other).value
    }
    :accept => me.send(Server.invitations.accept(@standing()))
    :decline => me.send(Server.invitations.decline(@standing()))
    :withdraw => me.send(Server.invitations.withdraw(@standing()))
    :end => me.send(Server.partners.end(@standing()))
    :meet => {
      // Each meeting has 40 minutes of English, and 20 of the other language.
      is_english_first = me.send(Server.partners.one(@latest.id)).languages.first.name == "English"
      day: Text = "2027-01-{(@meetings + 1).zero_pad(2)}"
      me.send(
        Server.meetings.enter(
          @latest.id,
          if is_english_first { entry(40, 20, day) } else { entry(20, 40, day) },
        )
      )
      confirm_newest(other, @latest.id)
      @meetings += 1
    }
  }
}

// An invitation that came to nothing can't be read, so that's given as it was last seen.
fn Couple.standing(self) -> Seen<Standing> {
  partner = @clients[0].send(Server.partners.one(@latest.id)) catch e {
    expect e.kind is :not_found
    return Seen.of(@latest)
  }

  Seen.of(partner.standing)
}

fn expect_as_modeled(client: TestClient, model: Model, who: Who) {
  expect names_found(client).size == Int(model.allows(who, :invite(:spanish)))

  shown = overview(client)
  expect shown.declined.size == Int(model.has_to_wait(who))
  expect shown.sent.size == Int(model.allows(who, :withdraw))
  expect shown.received.size == Int(model.allows(who, :accept))
  expect shown.current.size == Int(model.are_partners)
  past = model.begun.filter(it => not model.are_partners or it != model.open?.taught)
  expect shown.past.size == past.size
  for taught in past {
    expect shown.past.any(it => Side.all.any(side => it.languages.on(side).name == taught.title))
  }

  open = model.open else return

  partner = copy (shown.sent + shown.received + shown.current)[0]
  anns_side = if who is :ann { partner.my_side } else { partner.my_side.other() }
  held = model.meetings.count(taught => taught == open.taught)
  expect partner.languages.on(anns_side.other()).name == open.taught.title
  expect partner.balance.totals.on(anns_side) == 40 * held
  expect partner.balance.totals.on(anns_side.other()) == 20 * held
}

const moves: List<Move> = [
  :invite(:spanish), :invite(:french), :accept, :decline, :withdraw, :meet, :end,
]

// Each turn tries every move that should be refused, and then makes one of the others or waits.
test "the server allows just what a model does, and a pair's totals outlast it all" (seed: u32) {
  set_time_limit(10m)
  play_club(() => {
    ann = member("ann", speaks: ["English"], learning: ["French", "Spanish"])
    bo = member("bo", speaks: ["French", "Spanish"], learning: ["English"])
    ids = ["ann", "bo"].map(name => id_of(signed_in("admin"), name))
    var couple = Couple { ids, clients: [ann, bo] }, model = Model {}, rng = random.new(seed)
    for _ in 0..16 {
      var allowed = List<(Who, Move)>()
      for who in Who.all {
        for move in moves {
          if model.allows(who, move) {
            allowed.push((who, move))
          } else {
            expect couple.make(who, move) fails e
              and e.kind is :invalid | :forbidden | :not_found
              and e.code != "changed_elsewhere"
          }
        }
      }

      if not allowed.is_empty() and rng.below(8) > 0 {
        (who, move) = allowed[rng.below(allowed.size)]
        couple.make(who, move)
        model.make(who, move)
      } else {
        wait(24h * 15)
        model.day += 15
        couple.clients = [signed_in("ann"), signed_in("bo")]
      }

      for who in Who.all { expect_as_modeled(couple.clients[Int(who)], model, who) }
    }
  })
}

// ## Through the page

test "a member chooses the languages and invites a match, who accepts" with test_tabs {
  play_club(() => {
    ann = member("ann", speaks: ["English"], learning: ["French", "Spanish"]).open_tab("/")
    bo = member("bo", speaks: ["French", "Spanish"], learning: ["English"]).open_tab("/")
    ann.click("Find a partner")
    ann.click("Invite bo")
    ann.type("You'll learn", "Spanish")
    ann.type("Message (optional)", "Tuesdays?")
    ann.click("Send invitation")
    ann.click("Partners")
    expect ann.texts(css("#sent h3, #sent p")) == ["bo", "hasn't answered yet"]

    expect becomes_true(10s, () => bo.is_visible("Tuesdays?"))
    expect bo.texts(css(".exchange div")) == ["You teach Spanish", "You learn English"]
    bo.click("Accept ann")
    expect becomes_true(10s, () => ann.count(css("#sent")) == 0)
    expect ann.texts(css("article h3")) == ["bo"]
    bo.click("Your meetings with ann")
    expect bo.is_visible("Tuesdays?")
  })
}

test "an invitation can be withdrawn or declined" with test_tabs {
  play_club(() => {
    (ann, bo) = ann_and_bo()
    ann.send(invitation(ann, "bo"))
    ann.open_tab("/").click("Withdraw your invitation to bo")
    expect overview(bo).received.is_empty()

    ann.send(invitation(ann, "bo"))
    tab = bo.open_tab("/")
    tab.click("Decline ann")
    expect tab.has_text(
      css("dialog"),
      "If you invite them, in any languages, the decline and its wait are over for good",
    )
    expect tab.has_text(css("dialog"), "Declining again starts a new wait.")
    tab.click("Decline")
    expect tab.is_visible("No partners yet") and ann.open_tab("/").is_visible("declined this time")
  })
}

test "someone with a past partner isn't told that they have none yet" with test_tabs {
  play_club(() => {
    (ann, bo) = ann_and_bo()
    expect ann.open_tab("/").texts(css(".empty h2")) == ["No partners yet"]
    _ = pair_up(ann, bo)
    end_partnership(bo)
    for client in [ann, bo] {
      tab = client.open_tab("/")
      expect tab.texts(css(".empty h2")) == ["No partners at the moment"]
      expect tab.is_visible("Find a partner") and tab.is_visible("Past partners")
    }
  })
}

fn past_rows(tab: BrowserTab) -> List<Text> { tab.texts(css("#past h3, #past p, #past a")) }

test "a past partner stays on the first screen while they're invited again" with test_tabs {
  set_time_limit(120s)
  play_pair((ann, bo, id) => {
    for agreed in [entry(10, 50, "2027-02-08"), entry(0, 60, "2027-02-15")] {
      ann.send(Server.meetings.enter(id, agreed))
      confirm_newest(bo, id)
    }

    correct_newest(ann, id, entry(30, 30, "2027-02-15"))
    end_partnership(ann)
    ann.send(invitation(ann, "bo"))

    behind = "English is 40 minutes behind"
    note = "Leaves out 1 edited meeting, last agreed as 0 min of English and 60 min of Spanish."
    her_rows: List<Text> = ["bo", behind, "Your meetings", note]
    his_rows: List<Text> = ["ann", "{behind} · 1 entry is waiting for you", "Your meetings", note]
    (hers, his) = (ann.open_tab("/"), bo.open_tab("/"))
    expect past_rows(hers) == her_rows and past_rows(his) == his_rows
    expect hers.is_visible("hasn't answered yet") and his.is_visible("Accept ann")
    expect hers.is_visible("No partners at the moment")
    his.click("Your meetings with ann")
    expect totals_shown(his) == ["English 10 min", "Spanish 50 min"]

    move = each(Move.accept, Move.decline, Move.withdraw)
    match move {
      :accept => bo.send(Server.invitations.accept(received(bo)))
      :decline => bo.send(Server.invitations.decline(received(bo)))
      else => ann.send(Server.invitations.withdraw(received(bo)))
    }

    for (tab, rows) in [(hers, her_rows), (his, his_rows)] {
      tab.visit("/")
      expect tab.texts(css(".cards h3")) == rows[..Int(move is :accept)]
      expect past_rows(tab) == if move is :accept { [] } else { rows }
    }
  })
}

test "an invitation doesn't make past partners of two who never were, in those languages"
    with test_tabs {
  play_club(() => {
    (ann, cy) = ann_and_cy()
    invite_in(cy, "ann", "Spanish", "English")
    expect cy.open_tab("/").is_visible("No partners yet")
    for client in [ann, cy] { expect not client.open_tab("/").is_visible("Past partners") }

    ann.send(Server.invitations.accept(received(ann)))
    end_partnership(ann)
    invite_in(cy, "ann", "French", "English")
    for client in [ann, cy] {
      expect overview(client).past.map(it => it.languages.first.name) == ["Spanish"]
    }
  })
}
