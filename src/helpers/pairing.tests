// Making two members partners, and reading what they're sent.
import calls { ExportCall, Seen }
import server/scenarios { TestClient }
import ../account
import ../invitations { Offer }
import ../matches
import ../partners { Overview, Partner, Standing }
import ../state { Note }
import ./accounts { id_of, signed_in }
import ./club_members { language_id }

pub fn overview(client: TestClient) -> Overview { client.send(Server.partners.overview()) }

pub fn shown(client: TestClient, id: Str) -> Partner { client.send(Server.partners.one(id)) }

// The call that invites the match who has this name, in the first languages that fit.
pub fn invitation(sender: TestClient, name: Str, message: Note = "") -> ExportCall<()> {
  found = sender.send(Server.matches.list())
  person = found.first_where(it => it.name == name) else panic("not a match")
  offer = Offer { you_teach: person.you_teach[0].id, you_learn: person.you_learn[0].id, message }
  Server.invitations.send(person.id, offer)
}

// Invites the member who has this name, whether or not they're a match.
pub fn invite_in(sender: TestClient, name: Str, taught: Str, learned: Str) {
  (you_teach, you_learn) = (language_id(sender, taught), language_id(sender, learned))
  offer = Offer { you_teach, you_learn, message: "" }
  sender.send(Server.invitations.send(id_of(signed_in("admin"), name), offer))
}

pub fn received(client: TestClient) -> Seen<Standing> {
  Seen.of(overview(client).received[0].standing)
}

// Makes two members partners, and returns their partnership's id.
pub fn pair_up(inviter: TestClient, invitee: TestClient) -> Text {
  inviter.send(invitation(inviter, invitee.send(Server.account.my_name())))
  seen = received(invitee)
  invitee.send(Server.invitations.accept(seen))
  seen.value.id
}

pub fn end_partnership(client: TestClient) {
  client.send(Server.partners.end(Seen.of(overview(client).current[0].standing)))
}
