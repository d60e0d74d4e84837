// Finds the rests that a piece of work runs into.
import time { Date }
import ./state { Entry, State }

// Whether new work on `day`, whose own rest ends on `ready_on`, needs approval because of `other`.
// Either it falls in the other's rest, or it's dated earlier and puts the other inside its own.
pub fn clash(other: Entry, day: Date, ready_on: Date) -> Bool {
  other.day <= day < other.ready_on or day < other.day < ready_on
}

// The numbers of the tree's entries that the new work clashes with.
pub fn clashes(db: State, tree_id: Str, day: Date, ready_on: Date) -> List<Int> {
  claim every number: Int {
    result.has(number)
      == (db.entries.row((tree_id, number)) is some(other)
        and (other.day <= day and day < other.ready_on or day < other.day and other.day < ready_on))
  }

  journal = db.entries.all().under(tree_id).to_map()
  var numbers = List<Int>()
  for key, other in journal {
    invariant every number: Int {
      numbers.has(number)
        == (not _rest.has((tree_id, number))
          and journal.get((tree_id, number)) is some(found)
          and clash(found, day, ready_on))
    }

    if clash(other, day, ready_on) { numbers.push(key.1) }
  }

  numbers
}
