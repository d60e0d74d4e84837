// Reading what has been done to the trees.
import json { Json }
import time { Date }
import server/backend { Now, User }
import ./access
import ./account
import ./planning
import ./promises
import ./state { Approval, Entry, State, Symbol }

// Whether work was done during a rest, and if so, what the owner said.
pub type Standing = ordinary | waiting | approved | not_approved

pub data ListedEntry {
  key number: Int,
  job_id: Text,
  job: Text,
  symbol: Symbol,
  day: Date,
  recorded_on: Date,
  rest_end: Date,
  author: Text,
  note: Text,
  standing: Standing,
  is_marked: Bool,
  crossed_out_by: Text?,
}

// Pages that are already open know `rest_end` by its old name, here and in a Clash.
pub ListedEntry is Json { rest_end as "ready_on" }

pub fn listed(db: State, number: Int, entry: Entry) -> ListedEntry {
  job = access.job_of(db, entry.job_id)
  ListedEntry {
    number,
    job_id: entry.job_id,
    job: job.name,
    symbol: job.symbol,
    day: entry.day,
    recorded_on: planning.today(entry.recorded_at),
    rest_end: entry.rest_end,
    author: account.name_of(db, entry.author_id),
    note: entry.note,
    standing: standing_of(entry.approval),
    is_marked: entry.is_marked,
    crossed_out_by: entry.crossed_out_by.map(id => account.name_of(db, id)),
  }
}

table standing_of(approval: Approval) -> Standing {
  :not_needed                       => :ordinary
  :waiting                          => :waiting
  :given(_) or :given_in_advance(_) => :approved
  :refused(_)                       => :not_approved
}

// An entry that some work runs into. Many cards may name the same one, so this has no note.
pub data Clash { key number: Int, job: Text, day: Date, rest_end: Date, author: Text }

pub Clash is Json { rest_end as "ready_on" }

pub fn numbered(db: State, tree_id: Str, numbers: [Int]) -> List<Clash> {
  claim succeeds == every number in numbers { db.entries.has((tree_id, number)) }
  claim if succeeds {
    every number: Int {
      result.any(shown => shown.number == number) == numbers.has(number)
    }
  }

  claim if succeeds {
    every shown in result { promises.is_as_saved(db, tree_id, shown) }
  }

  numbers.map(number => {
    entry = access.entry(db, tree_id, number)
    Clash {
      number,
      job: access.job_of(db, entry.job_id).name,
      day: entry.day,
      rest_end: entry.rest_end,
      author: account.name_of(db, entry.author_id),
    }
  })
}

// `may_cross_out` has the numbers of the entries that this user could cross out now.
pub data TreeJournal { entries: List<ListedEntry>, may_cross_out: List<Int> }

export query of_tree(user: User, db: State, now: Now, tree_id: Text) -> TreeJournal {
  entries = of(db, user, tree_id)
  may_cross_out = entries.map(entry => entry.number).filter(number => {
    access.crossing_out_refusal(user.id, user.role, now, access.entry(db, tree_id, number)) is none
  })

  TreeJournal { entries, may_cross_out }
}

// How an entry stands now, for a page that may have been given its number by an earlier try.
pub type Fate = todays | other_day(Date) | crossed_out

export query fate(_user: User, db: State, now: Now, tree_id: Text, number: Int) -> Fate {
  claim succeeds == db.entries.has((tree_id, number))
  claim if succeeds and db.entries.row((tree_id, number)) is some(saved) {
    (result is :crossed_out) == (saved.crossed_out_by is not none)
      and (result is :todays) == (saved.crossed_out_by is none and saved.day == planning.today(now))
  }

  entry = access.entry(db, tree_id, number)
  if entry.crossed_out_by is not none { return :crossed_out }
  if entry.day == planning.today(now) { :todays } else { :other_day(entry.day) }
}

// The latest work comes first, whenever it was recorded.
pub fn of(db: State, user: User, tree_id: Str) -> List<ListedEntry> {
  entries = access.entries(db, user, tree_id).map((key, entry) => listed(db, key.1, entry))
  entries.sorted_by(entry => (entry.day, entry.number)).reversed()
}
