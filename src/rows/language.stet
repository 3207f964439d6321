// A language on the club's list.
import unicode
import server/store

pub type LanguageName = Text
  where not it.is_blank() and it.char_count() <= 40, "Enter a name of up to 40 characters."

pub type Greeting = Text where it.char_count() <= 30, "Keep the greeting to 30 characters."

// A language is retired and never removed, since people's past meetings were held in it.
pub data Language { name: LanguageName, greeting: Greeting, is_retired: Bool = false }

// Two names count as the same if they have the same likeness. It ignores capitals, surrounding
// spaces, invisible characters and compatibility forms, such as full-width letters.
pub fn likeness(name: Str) -> Text {
  visible = unicode.split_where(name, unicode.is_default_ignorable).join("")
  unicode.name_key(unicode.nfkc(visible))
}

// These two aren't part of LanguageName, since a club may have saved such a name already.
pub fn has_control_character(name: Str) -> Bool {
  name.chars.any(c => unicode.category(c) is :control | :line_separator | :paragraph_separator)
}

pub fn is_invisible(name: Str) -> Bool {
  blank_braille_cell = '\u{2800}'
  name.chars.all(c => c.is_space() or unicode.is_default_ignorable(c) or c == blank_braille_cell)
}

pub data LanguageIndexes { name: store.Index<Text>, likeness: store.Index<Text> }

pub LanguageIndexes is store.Indexes<Text, Language> {
  fn add_keys(edit self, _id: Text, language: Language) {
    @name.add_unique(unicode.name_key(language.name))

    // If this were unique, a club that already has two such names wouldn't open.
    @likeness.add(likeness(language.name))
  }
}
