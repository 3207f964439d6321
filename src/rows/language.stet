// A language on the club's list.
import unicode
import server/store

pub type LanguageName = Text
  where not it.is_blank() and it.char_count() <= 40, "Enter a name of up to 40 characters."

pub type Greeting = Text where it.char_count() <= 30, "Keep the greeting to 30 characters."

// A language is retired and never removed, since people's past meetings were held in it.
pub data Language { name: LanguageName, greeting: Greeting, is_retired: Bool = false }

pub data LanguageIndexes { name: store.Index<Text> }

pub LanguageIndexes is store.Indexes<Text, Language> {
  fn add_keys(edit self, _id: Text, language: Language) {
    @name.add_unique(unicode.name_key(language.name))
  }
}
