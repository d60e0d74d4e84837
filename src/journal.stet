// Reading what has been done to the trees.
import time { Date }
import server/backend { User }
import ./access
import ./account
import ./state { Entry, State, Symbol }

pub data ListedEntry {
  key number: Int,
  job: Text,
  symbol: Symbol,
  day: Date,
  ready_on: Date,
  author: Text,
  note: Text,
}

pub fn listed(db: State, number: Int, entry: Entry) -> ListedEntry {
  job = access.job(db, entry.job_id).details
  ListedEntry {
    number,
    job: job.name,
    symbol: job.symbol,
    day: entry.day,
    ready_on: entry.ready_on,
    author: account.name_of(db, entry.author_id),
    note: entry.note,
  }
}

// The latest work comes first, whenever it was recorded.
export query of_tree(user: User, db: State, tree_id: Text) -> List<ListedEntry> {
  entries = access.entries(db, user, tree_id).map((key, entry) => listed(db, key.1, entry))
  entries.sorted_by(entry => (entry.day, entry.number)).reversed()
}
