// The club's language list. Every member may read it, and hosts manage it.
import calls { Edit }
import fields
import unicode
import extra/text_order
import server/backend { Staff, Tx, User }
import ./rows/language {
  Greeting, Language, LanguageName, has_control_character, is_invisible, likeness,
}
import ./state { State }

pub data Wording { name: LanguageName, greeting: Greeting }

pub data ListedLanguage {
  key id: Text,
  wording: Wording,
  is_retired: Bool,
  speakers: Int,
  learners: Int,
}

pub Wording is fields.Fields
pub ListedLanguage is fields.Fields

pub fn with_id(db: State, id: Str) -> Language {
  db.languages.get(id) else panic("a language is never removed")
}

export query list(_: User, db: State) -> List<ListedLanguage> {
  var listed = db.languages.all().map(row => describe(db, row.key(), row.value()))
  text_order.sort_by(edit listed, language => language.wording.name)
  listed
}

fn describe(db: State, id: Str, language: Language) -> ListedLanguage {
  ListedLanguage {
    id,
    wording: wording_of(language),
    is_retired: language.is_retired,
    speakers: count_present(db, db.profiles.all_with_key(it => it.speaks, id).keys()),
    learners: count_present(db, db.profiles.all_with_key(it => it.learning, id).keys()),
  }
}

fn count_present(db: State, member_ids: [Text]) -> Int {
  member_ids.count(id => not db.departures.has(id))
}

export mutation add(_: Staff, edit db: State, edit tx: Tx, wording: Wording) {
  id = tx.new_id()
  db.languages.insert(id, Language {
    name: free_name(db, id, wording.name),
    greeting: wording.greeting,
  })
}

const common_languages: List<Language> = [
  Language { name: "Arabic", greeting: "مرحبا" },
  Language { name: "English", greeting: "Hello" },
  Language { name: "French", greeting: "Bonjour" },
  Language { name: "German", greeting: "Hallo" },
  Language { name: "Hindi", greeting: "नमस्ते" },
  Language { name: "Italian", greeting: "Ciao" },
  Language { name: "Japanese", greeting: "こんにちは" },
  Language { name: "Korean", greeting: "안녕하세요" },
  Language { name: "Mandarin", greeting: "你好" },
  Language { name: "Persian", greeting: "سلام" },
  Language { name: "Polish", greeting: "Cześć" },
  Language { name: "Portuguese", greeting: "Olá" },
  Language { name: "Russian", greeting: "Привет" },
  Language { name: "Spanish", greeting: "Hola" },
  Language { name: "Turkish", greeting: "Merhaba" },
  Language { name: "Ukrainian", greeting: "Привіт" },
]

// Gives a new club a list to start from. It skips any that are there already.
export mutation add_common(_: Staff, edit db: State, edit tx: Tx) {
  for language in common_languages {
    invariant every id: Text {
      if (old db).languages.row(id) is some(kept) { db.languages.row(id) == kept }
    }

    invariant every id: Text {
      if (old db).languages.row(id) is none and db.languages.row(id) is some(added) {
        is_free(db, id, added.name)
      }
    }

    new_id = tx.new_id()
    if name_refusal(db, new_id, language.name) is none { db.languages.insert(new_id, language) }
  }
}

export mutation reword(_: Staff, edit db: State, id: Text, change: Edit<Wording>) -> Wording {
  var language = db.languages.get(id) else fail calls.not_found()
  typed = change.over(wording_of(language))
  language.name = free_name(db, id, typed.name)
  language.greeting = typed.greeting
  db.languages.put(id, language)
  wording_of(language)
}

export mutation set_retired(_: Staff, edit db: State, id: Text, is_retired: Bool) {
  is_found = db.languages.update(id, language => { language.is_retired = is_retired })
  if not is_found { fail calls.not_found() }
}

pub fn wording_of(language: Language) -> Wording {
  Wording { name: language.name, greeting: language.greeting }
}

const no_name = "Enter a name."

// Trims the name, and fails unless the language `id` may have it.
fn free_name(db: State, id: Str, typed: Str) -> LanguageName {
  name = LanguageName.of(unicode.trim(typed)) else fail calls.invalid(no_name, field: "name")
  if name_refusal(db, id, name) is some(reason) { fail calls.invalid(reason, field: "name") }
  name
}

spec fn is_free(db: State, id: Str, name: Str) -> Bool {
  not is_invisible(name) and not has_control_character(name) and every other_id: Text {
    if other_id != id and db.languages.row(other_id) is some(other) {
      likeness(other.name) != likeness(name)
    }
  }
}

fn name_refusal(db: State, id: Str, name: LanguageName) -> Text? {
  claim (result is none) == (db.languages.row(id)?.name == name or is_free(db, id, name))

  // A language may keep a name that an earlier release allowed, as when its greeting is changed.
  if db.languages.get(id)?.name == name { return none }
  if is_invisible(name) { return no_name }
  if has_control_character(name) {
    return "A name can't have a line break or other control character."
  }

  alike = db.languages.all_with_key(it => it.likeness, likeness(name)).keys()
  other_id = try alike.first_where(it => it != id)
  "{with_id(db, other_id).name} is already on the list."
}
