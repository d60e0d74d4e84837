// How the server's messages and mail put things into words.
import time { Date }
import ./access
import ./state { State }

// As in "March 1, 2027".
pub fn day(date: Date) -> Text { "{time.month_names[date.month - 1]} {date.day}, {date.year}" }

// As in "Wiring on Old Pine".
pub fn work(db: State, tree_id: Str, job_id: Str) -> Text {
  tree = db.trees.get(tree_id) else panic("trees are never removed")
  "{access.job_of(db, job_id).name} on {tree.details.name}"
}
