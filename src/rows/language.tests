table Invisible      | text: Str {
  nothing            | ""
  zero_width_space   | "\u{200b}"
  non_joiner         | "\u{200c}"
  soft_hyphen        | "\u{ad}"
  grapheme_joiner    | "\u{34f}"
  direction_mark     | "\u{200f}"
  variation_selector | "\u{fe0f}"
  hangul_filler      | "\u{3164}"
  tag                | "\u{e0041}"
}

// Each of these has the letters a to z in a row.
table Lettering | code_of_a: Int {
  small         | 0x61
  capital       | 0x41
  full_width    | 0xff21
  circled       | 0x24d0
  bold_capital  | 0x1d400
}

test "no mix of capitals, forms, invisible characters and surrounding spaces makes a new name" (
  letters: List<(u8, Lettering, Invisible)>,
  outside: Invisible,
) {
  space = each("", " ", "\u{a0}", "\u{3000}")
  var plain = "", disguised = ""
  for (number, lettering, after) in letters {
    plain.push('a' + number % 26)
    disguised.add("{Char(lettering.code_of_a + number % 26)}{after.text}")
  }

  expect likeness("{outside.text}{space}{disguised}{space}{outside.text}") == plain
}

test "any character counts the same as its small letter and its compatibility form" {
  for code in 0..0x20000 {
    name: Text = "x{Char.of(code) else continue}x"
    expect likeness(unicode.lower(name)) == likeness(name)
    expect likeness(unicode.name_key(name)) == likeness(name)
    expect likeness(unicode.nfkd(name)) == likeness(name)
  }
}

test "accents, inner spaces and another alphabet's look-alike letters make a new name" {
  expect likeness(each("Énglish", "Eng lish", "\u{415}nglish", "\u{395}nglish"))
    != likeness("English")
  expect likeness("E\u{34f}\u{301}we") == likeness("Éwe")
}

test "every kind of line break is a control character, and no invisible one is" (
  invisible: Invisible,
) {
  control = each("\n", "\r", "\t", "\u{0}", "\u{7f}", "\u{85}", "\u{2028}", "\u{2029}")
  expect has_control_character("Old{control}Norse")
  expect not has_control_character("Old{invisible.text} Norse")
}
