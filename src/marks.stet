// Work that's dated clear of every rest, but recorded on a tree that's resting. It needs no
// approval, since the day is taken on trust, but the owner gets to see it.
import time { Date }
import server/backend { Tx }
import ./access
import ./account
import ./notices
import ./planning
import ./rests
import ./state { Entry, State }
import ./wording

// Whether someone of this rank gets the mark today, on an entry whose day needs no approval.
pub fn applies(db: State, rank: Int, tree_id: Str, today: Date) -> Bool {
  access.has_late_work_marked(rank) and rests.ready_on(db, tree_id, today) > today
}

// Call this just before saving an entry whose day needs no approval.
pub fn add_if_it_applies(db: State, edit tx: Tx, tree_id: Str, edit entry: Entry) {
  today = planning.today(tx.now)
  if not applies(db, tx.role, tree_id, today) { return }
  entry.is_marked = true

  // Someone may be copying in a notebook, so one mail a day is enough.
  if has_one_on(db, entry.author_id, tree_id, today) { return }
  (who, what) = (account.name_of(db, entry.author_id), wording.work(db, tree_id, entry.job_id))
  notices.tell_owner_of_mark(
    edit tx,
    tree_id,
    "{who} has recorded {what} for {wording.day(entry.day)}, while the tree is resting.",
  )
}

fn has_one_on(db: State, author_id: Str, tree_id: Str, day: Date) -> Bool {
  db.entries.all().under(tree_id).values().any(entry => {
    entry.is_marked and entry.author_id == author_id and planning.today(entry.recorded_at) == day
  })
}
