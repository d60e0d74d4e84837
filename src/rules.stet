// These run after every change, whichever mutation made it. If one is broken, nothing is saved. A
// rule that's followed by `proved require` is also proved of every mutation.
import server/saved_state { Tx }
import ./roles
import ./state { State }

// Who may change the names, the jobs and the trees.
pub fn keep_setup(before: State, after: State, edit tx: Tx) {
  is_owner = roles.is_owner(tx.role)

  only_own_name = after.names.all_changes(before.names, (id, _, _) => id == tx.user_id)
  tx.guard_rule("only the owner can set someone else's name", is_owner or only_own_name)

  same_jobs = after.jobs.all_changes(before.jobs, (_, _, _) => false)
  kept_jobs = tx.keeps_rule("only the owner changes the jobs", is_owner or same_jobs)
  proved require kept_jobs

  same_trees = after.trees.all_changes(before.trees, (_, _, _) => false)
  kept_trees = tx.keeps_rule("only the owner changes the trees", is_owner or same_trees)
  proved require kept_trees
}
