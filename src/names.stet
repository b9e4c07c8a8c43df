// People tell instruments and decks apart by their names, so no two may read the same. This isn't
// part of the type Name, since names that an older release saved have to stay readable.
import calls
import unicode
import ../share/lander { Name }

const blank_braille_cell: Char = '\u{2800}'

// `others` are the names of the other things of this kind.
pub fn check(name: Str, kind: Str, others: [Name]) {
  wanted = reading(name)
  if wanted.chars.all(c => c == ' ' or c == blank_braille_cell)
      or name.chars.any(c => garbles_text(c)) {
    fail calls.invalid("Enter a name with no hidden characters.", field: "name")
  }

  if others.any(other => reading(other) == wanted) {
    fail calls.invalid("Another {kind} has that name.", field: "name")
  }
}

// A name without its capitals, its extra spaces and whatever is invisible.
fn reading(name: Str) -> Text {
  var shown = ""
  for c in unicode.name_key(name).chars {
    if not unicode.is_default_ignorable(c) { shown.push_char(c) }
  }

  unicode.name_key(unicode.words(shown).join(" "))
}

// The first two end a line and a paragraph. The ranges are the marks that set the direction of
// whatever follows them.
fn garbles_text(c: Char) -> Bool {
  c is '\u{2028}' | '\u{2029}' | '\u{202a}'..='\u{202e}' | '\u{2066}'..='\u{2069}'
    or unicode.category(c) is :control
}
