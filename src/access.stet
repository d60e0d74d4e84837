// Who may see and do what. Exports get their rows from these functions, and don't test the user
// themselves. Every account was invited by the owner, so having a `User` is enough to see the
// garden.
import calls
import server/backend { Tx, User }
import ./roles
import ./state { Job, State, Tree }

// `action` finishes the sentence "Only the owner can…".
pub fn check_owner(tx: Tx, action: Str) {
  if not roles.is_owner(tx.role) { fail calls.forbidden("Only the owner can {action}.") }
}

pub fn job(db: State, id: Str) -> Job {
  db.jobs.get(id) else fail calls.not_found("There's no such job.")
}

// Every job by its id, in the order that they were added.
pub fn jobs(db: State, _user: User) -> Map<Text, Job> { db.jobs.all().to_map() }

pub fn tree(db: State, id: Str) -> Tree {
  db.trees.get(id) else fail calls.not_found("There's no such tree.")
}

pub fn trees(db: State, _user: User) -> Map<Text, Tree> { db.trees.all().to_map() }
