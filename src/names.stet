// Telling apart the names of people, jobs and trees, by how they read on a screen.
import calls
import unicode
import ./state { Name, State }

// Names of one kind have to differ, or work could be put under the wrong person or on the wrong
// tree, or begin the wrong rest. A refusal is shown at `field`, or else at the form's end.
pub table Kind | field: Str? | taken: Str {
  person       | none        | "Someone in this garden already has that name."
  job          | "name"      | "There's already a job with that name."
  tree         | "name"      | "There's already a tree with that name."
}

// Fails unless the person, job or tree with this id may have this name.
pub fn check(db: State, kind: Kind, id: Str, name: Str) {
  if saved_name(db, kind, id) == name { return }  // An earlier release may have allowed it.
  if refusal(name) is some(reason) { fail calls.invalid(reason, field: kind.field) }
  if is_taken(db, kind, id, name) { fail calls.invalid(kind.taken, field: kind.field) }
}

// Whether any other of this kind has the name.
pub fn is_taken(db: State, kind: Kind, id: Str, name: Str) -> Bool {
  ids = match kind {
    :person => db.names.all().keys()
    :job => db.jobs.all().keys()
    :tree => db.trees.all().keys()
  }

  wanted = key(name)
  ids.any(other => other != id and saved_name(db, kind, other) is some(its) and key(its) == wanted)
}

fn saved_name(db: State, kind: Kind, id: Str) -> Name? {
  match kind {
    :person => db.names.get(id)
    :job => db.jobs.get(id)?.details.name
    :tree => db.trees.get(id)?.details.name
  }
}

pub fn are_same(a: Str, b: Str) -> Bool { key(a) == key(b) }

// Returns why this can't be a new name, whoever else has it. It isn't on the type Name, since names
// that an earlier release saved have to go on opening.
pub fn refusal(name: Str) -> Str? {
  if key(name).is_empty() { return "Enter a name that can be seen." }
  if name.chars.any(char => char is '\u{202a}'..='\u{202e}' | '\u{2066}'..='\u{2069}') {
    return "That name has a hidden character that can reorder its letters. Type it afresh."
  }

  none
}

// Leaves out case, blanks, and the choice of full or half width that a Japanese keyboard offers.
// A blank can keep a mark from joining its letter, and nfkc can itself make a space.
fn key(name: Str) -> Text { unicode.name_key(seen(unicode.nfkc(seen(name)))) }

fn seen(name: Str) -> Text {
  var kept = ""
  for char in name.chars {
    if not is_blank(char) { kept.push_char(char) }
  }

  kept
}

const blank_braille = '\u{2800}'

fn is_blank(char: Char) -> Bool {
  unicode.category(char) is :control | :space_separator | :line_separator | :paragraph_separator
    or unicode.is_default_ignorable(char)
    or char == blank_braille
}
