// The club's languages, and members who have listed some.
import calls { Edit }
import server/scenarios { TestClient }
import ../languages { ListedLanguage, Wording }
import ../matches
import ../profiles { OwnProfile }
import ../rows/language { LanguageName }
import ./accounts { joined }

pub fn listed_as(member: TestClient, name: Str) -> ListedLanguage {
  listed = member.send(Server.languages.list())
  listed.first_where(language => language.wording.name == name) else panic("not listed")
}

pub fn language_id(member: TestClient, name: Str) -> Text { listed_as(member, name).id }

pub fn names_listed(client: TestClient) -> List<Text> {
  client.send(Server.languages.list()).map(it => Text(it.wording.name))
}

pub fn rename(host: TestClient, was: Str, name: LanguageName) {
  language = listed_as(host, was)
  change = Edit.of(language.wording, Wording { ..language.wording, name })
  _ = host.send(Server.languages.reword(language.id, change))
}

// Returns a new member who has listed these languages.
pub fn member(name: Str, speaks: [Str] = [], learning: [Str] = []) -> TestClient {
  client = joined(name)
  change_profile(client, profile => {
    profile.speaks = speaks.map(language => language_id(client, language))
    profile.learning = learning.map(language => language_id(client, language))
  })

  client
}

pub fn change_profile(client: TestClient, change: fn(edit OwnProfile)) {
  saved = client.send(Server.profiles.mine())
  var changed = copy saved
  change(edit changed)
  _ = client.send(Server.profiles.save(Edit.of(saved, changed)))
}

// Ann can teach Bo English, and Bo can teach Ann Spanish.
pub fn ann_and_bo() -> (TestClient, TestClient) {
  ann = member("ann", speaks: ["English"], learning: ["Spanish"])
  (ann, member("bo", speaks: ["Spanish"], learning: ["English"]))
}

// Two members who fit in more than one pair of languages.
pub fn ann_and_cy() -> (TestClient, TestClient) {
  ann = member("ann", speaks: ["English"], learning: ["Spanish", "French"])
  (ann, member("cy", speaks: ["Spanish", "French"], learning: ["English"]))
}

pub fn names_found(client: TestClient) -> List<Text> {
  client.send(Server.matches.list()).map(it => it.name)
}
