// Telling apart the names of people, jobs and trees, by how they read on a screen.
import unicode

pub fn are_same(a: Str, b: Str) -> Bool { key(a) == key(b) }

pub fn is_invisible(name: Str) -> Bool { key(name).is_empty() }

// Leaves out case, invisible characters, the kind and number of spaces, and the choice of full or
// half width that a Japanese keyboard offers.
fn key(name: Str) -> Text {
  var seen = ""
  for char in name.chars {
    is_control = unicode.category(char) is :control and not char.is_space()
    if not (is_control or unicode.is_default_ignorable(char)) { seen.push_char(char) }
  }

  unicode.name_key(unicode.words(unicode.nfkc(seen)).join(" "))
}
