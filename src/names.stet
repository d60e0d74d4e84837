// Telling apart the names of people, jobs and trees, by how they read on a screen.
import unicode

pub fn are_same(a: Str, b: Str) -> Bool { key(a) == key(b) }

// Returns why this can't be a new name, whoever else has it. It isn't on the type Name, since names
// that an earlier release saved have to go on opening.
pub fn refusal(name: Str) -> Str? {
  if key(name).is_empty() { return "Enter a name that can be seen." }
  if name.chars.any(char => char is '\u{202a}'..='\u{202e}' | '\u{2066}'..='\u{2069}') {
    return "That name has a hidden character that can reorder its letters. Type it afresh."
  }

  none
}

// Leaves out case, blanks, and the choice of full or half width that a Japanese keyboard offers.
// A blank can keep a mark from joining its letter, and nfkc can itself make a space.
fn key(name: Str) -> Text { unicode.name_key(seen(unicode.nfkc(seen(name)))) }

fn seen(name: Str) -> Text {
  var kept = ""
  for char in name.chars {
    if not is_blank(char) { kept.push_char(char) }
  }

  kept
}

const blank_braille = '\u{2800}'

fn is_blank(char: Char) -> Bool {
  unicode.category(char) is :control | :space_separator | :line_separator | :paragraph_separator
    or unicode.is_default_ignorable(char)
    or char == blank_braille
}
