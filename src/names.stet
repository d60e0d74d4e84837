// Telling apart the names of people, jobs and trees.
import unicode

pub fn are_same(a: Str, b: Str) -> Bool { unicode.name_key(a) == unicode.name_key(b) }
