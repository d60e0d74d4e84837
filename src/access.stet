// Who may see and do what. Exports get their rows from these functions, and don't test the user
// themselves. Every account was invited by the owner, so having a `User` is enough to see the
// garden.
import calls
import server/backend { Tx, User }
import server/private_rows
import ./planning
import ./roles
import ./roles { Role }
import ./state
import ./state { Advice, Entry, Job, JobDetails, Note, OwnSettings, Request, State, Tree }

// `action` finishes the sentence "Only the owner can…".
pub fn check_owner(tx: Tx, action: Str) {
  if not roles.is_owner(tx.role) { fail calls.forbidden("Only the owner can {action}.") }
}

pub fn may_approve(user: User) -> Bool { roles.is_owner(user.role) }

// The owner needn't be shown what she has recorded herself.
pub fn has_late_work_marked(rank: Int) -> Bool { not roles.is_owner(rank) }

pub fn job(db: State, id: Str) -> Job {
  db.jobs.get(id) else fail calls.not_found("There's no such job.")
}

// The job that a saved row names.
pub fn job_of(db: State, id: Str) -> JobDetails {
  db.jobs.get(id)?.details else panic("jobs are never removed")
}

// Every job by its id, in the order that they were added.
pub fn jobs(db: State, _user: User) -> Map<Text, Job> { db.jobs.all().to_map() }

pub fn tree(db: State, id: Str) -> Tree {
  db.trees.get(id) else fail calls.not_found("There's no such tree.")
}

pub fn trees(db: State, _user: User) -> Map<Text, Tree> { db.trees.all().to_map() }

pub fn own_settings(db: State, tree_id: Str, job_id: Str) -> OwnSettings {
  db.own_settings.get((tree_id, job_id))?.own else OwnSettings {}
}

// The ways in which the owner can put a job aside on a tree.
type Aside = archived | retired | skipped

// A tree needs every job that isn't put aside.
fn aside(its_tree: Tree, job_id: Str, its_job: Job) -> Aside? {
  if its_tree.is_archived { return :archived }
  if its_job.is_retired { return :retired }
  if its_tree.details.skipped_jobs.has(job_id) { :skipped } else { none }
}

pub fn is_needed(db: State, tree_id: Str, job_id: Str) -> Bool {
  db.trees.get(tree_id) is some(its_tree)
    and db.jobs.get(job_id) is some(its_job)
    and aside(its_tree, job_id, its_job) is none
}

// The jobs that the tree needs, by id, in the order that they were added.
pub fn jobs_for_tree(db: State, its_tree: Tree) -> Map<Text, Job> {
  var needed = db.jobs.all().to_map()
  needed.retain((id, its_job) => aside(its_tree, id, its_job) is none)
  needed
}

// Returns the job if the tree needs it. The page offers no other, but may be out of date.
pub fn job_for_tree(db: State, tree_id: Str, job_id: Str) -> Job {
  (its_tree, its_job) = (tree(db, tree_id), job(db, job_id))
  (tree_name, job_name) = (its_tree.details.name, its_job.details.name)
  match aside(its_tree, job_id, its_job) {
    none => its_job
    some(:archived) => fail calls.invalid("The owner has archived {tree_name}.")
    some(:retired) => fail calls.invalid("The owner has retired {job_name}.")
    some(:skipped) =>
      fail calls.invalid("The owner has said that {tree_name} never needs {job_name}.")
  }
}

pub fn entry(db: State, tree_id: Str, number: Int) -> Entry {
  db.entries.get((tree_id, number)) else fail calls.not_found("There's no such entry.")
}

// Crossing out an entry ends its rest, so a helper only has long enough to undo a slip.
const time_to_undo = 15m

// Returns why this person may not cross out the entry, or none if they may.
pub fn crossing_out_refusal(user_id: Str, rank: Int, now: Moment, saved: Entry) -> Str? {
  if saved.crossed_out_by is not none { return "That entry has already been crossed out." }
  if roles.is_owner(rank) { return none }
  if saved.author_id != user_id { return "Only the owner can cross out someone else's entry." }
  if saved.approval is :given(_) | :refused(_) {
    return "The owner has answered that entry, so only she can cross it out."
  }

  if now > saved.recorded_at + time_to_undo {
    return "It's too late to undo that entry. Ask the owner to cross it out."
  }

  none
}

// A tree's journal, in the order that it was recorded.
pub fn entries(db: State, _user: User, tree_id: Str) -> Map<(Text, Int), Entry> {
  db.entries.all().under(tree_id).to_map()
}

// The keys of the entries that the owner has yet to answer, oldest first.
pub fn waiting_reports(db: State, _user: User) -> List<(Text, Int)> {
  db.entries.all_by(it => it.waiting).keys()
}

pub fn requests(db: State, _user: User) -> Map<Text, Request> { db.requests.all().to_map() }

pub fn check_needs_to_ask(tx: Tx) {
  if roles.is_owner(tx.role) {
    fail calls.invalid("You don't need to ask. Approve the work as you record it.")
  }
}

pub fn request(db: State, id: Str) -> Request {
  db.requests.get(id) else fail calls.not_found("There's no such request.")
}

pub fn request_to_answer(db: State, tx: Tx, id: Str) -> Request {
  check_owner(tx, "answer a request")
  saved = request(db, id)
  if saved.status is not :waiting {
    fail calls.invalid("That isn't waiting for an answer any more.")
  }

  if planning.today(tx.now) >= saved.lapses_on {
    fail calls.invalid("The rest that this was about has ended.")
  }

  saved
}

// Returns why this person may not withdraw the request, or none if they may.
pub fn withdrawal_refusal(user_id: Str, rank: Int, saved: Request) -> Str? {
  if saved.asker_id != user_id and not roles.is_owner(rank) {
    return "That's someone else's request."
  }

  match saved.status {
    :waiting | :approved(_, _) => none
    :used => "The work has already been recorded."
    :declined | :withdrawn => "That request is already closed."
  }
}

pub fn advice(db: State, _user: User, tree_id: Str) -> Map<(Text, Text), Advice> {
  db.advice.all().under(tree_id).to_map()
}

pub fn may_advise(rank: Int) -> Bool { rank >= Role.teacher.rank() }

pub fn may_remove_advice(user_id: Str, rank: Int, saved: Advice) -> Bool {
  saved.author_id == user_id or roles.is_owner(rank)
}

// This is the only way into the private notes, as main.stet claims.
pub fn private_note(db: State, rank: Int, tree_id: Str) -> Note {
  claim succeeds == (rank >= Role.owner.rank())

  if not roles.is_owner(rank) {
    fail calls.forbidden("Only the owner can see her private notes.")
  }

  stored = db.private_notes.get(tree_id) else return ""
  stored.read(private_rows.read_as(state.for_the_owner))?.text
    else panic("every note is saved for the owner")
}
