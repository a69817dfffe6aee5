// How the names of towns and of kinds of time are told apart, and how a message shows them.
import unicode

// Two names have the same key if their letters, accents and digits are the same, whatever their
// case and however an accent was typed.
pub fn town_key(name: Str) -> Text {
  var kept = ""

  // Composing comes first, so that a symbol such as ΅ is left out whole, however it was typed.
  for c in unicode.nfc(name).chars {
    if is_letter_or_digit(c) or is_accent(c) { kept.push_char(c) }
  }

  unicode.name_key(kept)
}

pub fn has_letter_or_digit(name: Str) -> Bool { name.chars.any(c => is_letter_or_digit(c)) }

// Returns the position of a kind of time, whatever its case and however an accent was typed.
pub fn find_kind(name: Str, kinds: [Text]) -> Size? { kinds.find(unicode.name_key(name)) }

// Returns the message for a name that `find_kind` didn't find.
pub fn unknown_kind(quoted_name: Str, kinds: [Text]) -> Text {
  "{quoted_name} isn't one of the tables' times: {kinds.join(", ")}"
}

// Returns the name in quotes, with the code of each character that can't be told by sight.
pub fn quoted(name: Str) -> Text {
  var shown = ""
  for c in name.chars {
    shown.add(if is_hidden(c) { "<U+{Int(c).hex(4).upper_ascii()}>" } else { "{c}" })
  }

  "\"{shown}\""
}

fn is_letter_or_digit(c: Char) -> Bool {
  is_number = unicode.category(c) is :decimal_number | :letter_number | :other_number
  (unicode.is_letter(c) or is_number) and not is_hidden(c)
}

fn is_accent(c: Char) -> Bool {
  is_mark = unicode.category(c) is :nonspacing_mark | :spacing_mark | :enclosing_mark
  is_mark and not is_hidden(c) and not is_piece_of_symbol(c)
}

// Composing splits these marks off a few symbols: a slash, and a musical note's stem and flags.
fn is_piece_of_symbol(c: Char) -> Bool { c is '\u{338}' | '\u{1d165}' | '\u{1d16e}'..='\u{1d172}' }

const braille_blank = '\u{2800}'

// Returns true for an invisible character, which may be a letter or a mark to Unicode, and for any
// space but the plain one.
fn is_hidden(c: Char) -> Bool {
  not unicode.is_printable(c) or unicode.is_default_ignorable(c) or c == braille_blank
}

expect town_key("Kab. Bandung 2") == "kabbandung2"
expect town_key("E\u{301}nde") == town_key("énde")
expect town_key("Énde") != town_key("Ende")
expect town_key("दिल्ली") != town_key("दल्ली")
expect not has_letter_or_digit("-\u{301}")
expect quoted("Énde’s  2") == "\"Énde’s  2\""
expect quoted("a\t\u{ad}\u{3000}b") == `"a<U+0009><U+00AD><U+3000>b"`
expect quoted("\u{3164}\u{fe0f}\u{2800}\u{e0100}") == `"<U+3164><U+FE0F><U+2800><U+E0100>"`
