// The club's language list. Every member may read it, and hosts manage it.
import calls
import fields
import unicode
import extra/text_order
import server/backend { Staff, Tx, User }
import ./state { Greeting, Language, LanguageName, State }

pub data Wording { name: LanguageName, greeting: Greeting }

pub data ListedLanguage { key id: Text, wording: Wording }

pub Wording is fields.Fields
pub ListedLanguage is fields.Fields

export query list(_: User, db: State) -> List<ListedLanguage> {
  var listed = db.languages.all()
    .map(row => ListedLanguage { id: row.key(), wording: wording_of(row.value()) })

  text_order.sort_by(edit listed, language => language.wording.name)
  listed
}

export mutation add(_: Staff, edit db: State, edit tx: Tx, wording: Wording) {
  id = tx.new_id()
  db.languages.insert(id, Language {
    name: free_name(db, id, wording.name),
    greeting: wording.greeting,
  })
}

fn wording_of(language: Language) -> Wording {
  Wording { name: language.name, greeting: language.greeting }
}

// Trims the name, and refuses it if a language other than `id` has it, even in other capitals.
fn free_name(db: State, id: Str, typed: Str) -> LanguageName {
  name =
    LanguageName.of(unicode.trim(typed)) else fail calls.invalid("Enter a name.", field: "name")
  if db.languages.find(it => it.name, unicode.name_key(name)) is some((other_id, other))
      and other_id != id {
    fail calls.invalid("{other.name} is already on the list.", field: "name")
  }

  name
}
