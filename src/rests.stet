// Finds when a tree's rests end, and which of them a piece of work runs into.
import time { Date }
import ./planning
import ./state { Entry, State }

// What the claims mean by a tree's having rested: no entry of its has a rest that's still to end.
pub spec fn have_ended(db: State, tree_id: Str, day: Date) -> Bool {
  every number: Int {
    if db.entries.row((tree_id, number)) is some(entry) and entry.crossed_out_by is none {
      entry.rest_end <= day
    }
  }
}

// What the claims mean by work's running into an entry: the work falls in that entry's rest, or is
// dated earlier and has a rest of its own that covers it.
pub spec fn runs_into(db: State, tree_id: Str, number: Int, day: Date, rest_end: Date) -> Bool {
  db.entries.row((tree_id, number)) is some(other)
    and other.crossed_out_by is none
    and (other.day <= day and day < other.rest_end or day < other.day and other.day < rest_end)
}

pub spec fn runs_into_any(db: State, tree_id: Str, day: Date, rest_end: Date) -> Bool {
  any number: Int { runs_into(db, tree_id, number, day, rest_end) }
}

// What the claims mean by a rest that's new since entry `last` was the latest, on `day`. It's new
// even if it has since ended or been crossed out, but not if it was over before that day.
pub spec fn is_new(db: State, tree_id: Str, number: Int, last: Int, day: Date) -> Bool {
  number > last
    and db.entries.row((tree_id, number)) is some(entry)
    and (entry.day < entry.rest_end and day < entry.rest_end)
}

// The first day from today on which the tree isn't resting.
pub fn ready_on(db: State, tree_id: Str, today: Date) -> Date {
  claim every day: Date {
    (day >= result) == (day >= today and have_ended(db, tree_id, day))
  }

  keys = db.entries.all().under(tree_id).keys()
  rest_ends = keys.map(key => {
    entry = db.entries.get(key) else panic("the walk has just found it")
    if entry.crossed_out_by is none { entry.rest_end } else { today }
  })

  planning.ready_on(rest_ends, today)
}

// Whether new work on `day`, whose own rest ends on `rest_end`, needs approval because of `other`.
// Either it falls in the other's rest, or it's dated earlier and puts the other inside its own.
pub fn clash(other: Entry, day: Date, rest_end: Date) -> Bool {
  other.crossed_out_by is none and (other.day <= day < other.rest_end or day < other.day < rest_end)
}

// The numbers of the tree's entries that the new work clashes with.
pub fn clashes(db: State, tree_id: Str, day: Date, rest_end: Date) -> List<Int> {
  claim every number: Int {
    result.has(number) == runs_into(db, tree_id, number, day, rest_end)
  }

  claim result.is_empty() == not runs_into_any(db, tree_id, day, rest_end)

  journal = db.entries.all().under(tree_id).to_map()
  var numbers = List<Int>()
  for key, other in journal {
    invariant every number: Int {
      numbers.has(number)
        == (not _rest.has((tree_id, number))
          and journal.get((tree_id, number)) is some(found)
          and clash(found, day, rest_end))
    }

    if clash(other, day, rest_end) { numbers.push(key.1) }
  }

  prove if numbers.first() is some(first) { runs_into(db, tree_id, first, day, rest_end) }
  numbers
}

// Whether a rest that isn't among `covers` has begun since entry `last` was the latest, on `day`.
pub fn has_new(db: State, tree_id: Str, covers: [Int], last: Int, day: Date) -> Bool {
  claim result == any number: Int {
    is_new(db, tree_id, number, last, day) and not covers.has(number)
  }

  db.entries.all().under(tree_id).keys().any(key => {
    key.1 > last
      and not covers.has(key.1)
      and db.entries.get(key) is some(entry)
      and max(entry.day, day) < entry.rest_end
  })
}

// The numbers of the entries whose rests cover today.
pub fn running(db: State, tree_id: Str, today: Date) -> List<Int> {
  clashes(db, tree_id, today, today)
}
