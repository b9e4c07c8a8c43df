// The rules for the names of instruments and decks.
import calls
import unicode

// ## What any saved name obeys
// Making these stricter would stop a store that has older names from loading. An index in
// src/state.stet also keeps any two instruments from having one name, capitals aside.

pub type Name = ShortText
  where not unicode.trim(it).is_empty(), "Enter a name with no hidden characters."

// This is a type of its own just so that its message can differ from Name's. It's tested first.
pub type ShortText = Text
  where not it.is_empty() and it.char_count() <= 40, "Enter a name of up to 40 characters."

// ## What only a new name has to obey
// People tell things apart by their names, so each has to show something, and no two of a kind may
// read the same. An edit that leaves the name alone isn't checked.

// These are Name's words again, since a `where` can't take its message from a constant.
// src/names.tests checks that a person is told the same by both.
const has_hidden_characters = "Enter a name with no hidden characters."

// `others` are the names of the other things of this kind.
pub fn check_new(name: Str, kind: Str, others: [Name]) {
  wanted = reading(name)
  if wanted.chars.all(c => c == ' ' or c == blank_braille_cell)
      or name.chars.any(c => garbles_text(c)) {
    fail calls.invalid(has_hidden_characters, field: "name")
  }

  if others.any(other => reading(other) == wanted) {
    fail calls.invalid("Another {kind} has that name.", field: "name")
  }
}

const blank_braille_cell: Char = '\u{2800}'

// A name without its capitals, its extra spaces and whatever is invisible.
fn reading(name: Str) -> Text {
  var shown = ""
  for c in unicode.name_key(name).chars {
    if not unicode.is_default_ignorable(c) { shown.push_char(c) }
  }

  unicode.name_key(unicode.words(shown).join(" "))
}

// The first two end a line and a paragraph. The ranges are the marks that set the direction of
// whatever follows them.
fn garbles_text(c: Char) -> Bool {
  c is '\u{2028}' | '\u{2029}' | '\u{202a}'..='\u{202e}' | '\u{2066}'..='\u{2069}'
    or unicode.category(c) is :control
}
