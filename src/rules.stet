// These run after every change, whichever mutation made it. If one is broken, nothing is saved. A
// rule that's followed by `proved require` is also proved of every mutation.
import time
import server/saved_state { Tx }
import ./planning
import ./rests
import ./roles
import ./state { Entry, State }

// Who may change the names, the jobs and the trees.
pub fn keep_setup(before: State, after: State, edit tx: Tx) {
  is_owner = roles.is_owner(tx.role)

  only_own_name = after.names.all_changes(before.names, (id, _, _) => id == tx.user_id)
  tx.guard_rule("only the owner can set someone else's name", is_owner or only_own_name)

  same_jobs = after.jobs.all_changes(before.jobs, (_, _, _) => false)
  kept_jobs = tx.keeps_rule("only the owner changes the jobs", is_owner or same_jobs)
  proved require kept_jobs

  same_trees = after.trees.all_changes(before.trees, (_, _, _) => false)
  kept_trees = tx.keeps_rule("only the owner changes the trees", is_owner or same_trees)
  proved require kept_trees
}

// What an entry has to say, and that it goes on saying it.
pub fn keep_journal(before: State, after: State, edit tx: Tx) {
  are_true = after.entries.all_changes(before.entries, (key, old_entry, new_entry) => {
    old_entry is not none or (new_entry is some(entry) and is_true(after, tx, key.0, entry))
  })

  kept_true = tx.keeps_rule(
    "a new entry is its author's own, is for a day that has come, and has its job's rest",
    are_true,
  )
  proved require kept_true

  are_fixed = after.entries.all_old_rows(before.entries, _ => false)
  kept_fixed = tx.keeps_rule("the journal is never rewritten", are_fixed)
  proved require kept_fixed
}

fn is_true(after: State, tx: Tx, tree_id: Str, entry: Entry) -> Bool {
  entry.author_id == tx.user_id
    and entry.recorded_at == tx.now
    and entry.day <= planning.today(tx.now)
    and after.trees.has(tree_id)
    and after.jobs.get(entry.job_id) is some(job)
    and time.days_between(entry.day, entry.ready_on) == job.details.rest_days
}

// Only the owner can approve work during a rest.
pub fn keep_rests(before: State, after: State, edit tx: Tx) {
  are_respected = after.entries.all_changes(before.entries, (key, old_entry, new_entry) => {
    old_entry is not none
      or (new_entry is some(entry) and respects_rests(before, key.0, key.1, entry))
  })

  kept_rests = tx.keeps_rule(
    "only the owner can approve work during a rest",
    roles.is_owner(tx.role) or are_respected,
  )
  proved require kept_rests
}

// An entry is judged against those that were saved before it. It has to be the very next one, so
// that two in the same change can't overlook each other.
fn respects_rests(before: State, tree_id: Str, number: Int, entry: Entry) -> Bool {
  number - 1 == before.entry_count(tree_id)
    and rests.clashes(before, tree_id, entry.day, entry.ready_on).is_empty()
}
