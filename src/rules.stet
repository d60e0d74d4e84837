// The conditions that `State.rules` checks on every save. Each compares the State before a change
// with the State after it.
import time { Date }
import server/saved_state { Tx }
import ./names
import ./planning
import ./rests
import ./roles
import ./roles { Role }
import ./state { Entry, Name, Request, State }
import ./promises

pub fn only_own_name(before: State, after: State, tx: Tx) -> Bool {
  after.names.all_changes(before.names, (id, _, _) => id == tx.user_id)
}

// Only a name that's new or changed is tested.
pub fn names_are_distinct(before: State, after: State) -> Bool {
  after.names.all_new_values(
    before.names,
    name => name,
    name => is_distinct(name, after.names.all().values()),
  )
    and after.jobs.all_new_values(
      before.jobs,
      job => job.details.name,
      name => is_distinct(name, after.jobs.all().map(row => row.value().details.name)),
    )
    and after.trees.all_new_values(
      before.trees,
      tree => tree.details.name,
      name => is_distinct(name, after.trees.all().map(row => row.value().details.name)),
    )
}

fn is_distinct(name: Str, all_names: [Name]) -> Bool {
  names.refusal(name) is none and all_names.count(other => names.are_same(other, name)) == 1
}

// The jobs, the trees, their own settings and her private notes.
pub fn owners_tables_are_unchanged(before: State, after: State) -> Bool {
  after.jobs.all_changes(before.jobs, (_, _, _) => false)
    and after.trees.all_changes(before.trees, (_, _, _) => false)
    and after.own_settings.all_changes(before.own_settings, (_, _, _) => false)
    and after.private_notes.all_changes(before.private_notes, (_, _, _) => false)
}

// The journal and the requests go on naming them.
pub fn jobs_and_trees_stay(before: State, after: State) -> Bool {
  after.jobs.all_changes(before.jobs, (_, _, job) => job is not none)
    and after.trees.all_changes(before.trees, (_, _, tree) => tree is not none)
}

pub fn advice_is_own(before: State, after: State, tx: Tx) -> Bool {
  after.advice.all_changes(before.advice, (_, old_advice, new_advice) => {
    if new_advice is some(advice) {
      old_advice is none and advice.author_id == tx.user_id and tx.role >= Role.teacher.rank()
    } else {
      old_advice?.author_id == tx.user_id or roles.is_owner(tx.role)
    }
  })
}

// Only the job that sends it removes it, and that has no user.
pub fn unsent_mail_stays(before: State, after: State, tx: Tx) -> Bool {
  after.unsent_mail.all_changes(before.unsent_mail, (_, old_text, new_text) => {
    old_text is none or (new_text is none and tx.user_id == "")
  })
}

// ## The journal

pub fn new_entries_are_true(before: State, after: State, tx: Tx) -> Bool {
  after.entries.all_changes(before.entries, (key, old_entry, new_entry) => {
    old_entry is not none or (new_entry is some(entry) and is_true(after, tx, key.0, entry))
  })
}

pub fn is_true(after: State, tx: Tx, tree_id: Str, entry: Entry) -> Bool {
  entry.author_id == tx.user_id
    and entry.recorded_at == tx.now
    and entry.crossed_out_by is none
    and (entry.day.year >= 1900 and entry.day <= planning.today(tx.now))
    and is_needed(after, tree_id, entry.job_id)
    and after.jobs.get(entry.job_id) is some(job)
    and time.days_between(entry.day, entry.rest_end)
      == (after.own_settings.get((tree_id, entry.job_id))?.own.rest_days else job.details.rest_days)
}

// access.stet works this out separately, so that one slip can't change both.
fn is_needed(db: State, tree_id: Str, job_id: Str) -> Bool {
  db.trees.get(tree_id) is some(tree)
    and db.jobs.get(job_id) is some(job)
    and not (tree.is_archived or job.is_retired or tree.details.skipped_jobs.has(job_id))
}

// All that can happen to an entry is that the owner answers it, or that it's crossed out.
pub fn old_entries_stand(before: State, after: State, tx: Tx) -> Bool {
  after.entries.all_changes(before.entries, (_, old_entry, new_entry) => {
    was = old_entry else return true
    new_entry is some(entry) and (is_answer(was, entry, tx) or is_crossing_out(was, entry, tx))
  })
}

fn is_answer(was: Entry, entry: Entry, tx: Tx) -> Bool {
  roles.is_owner(tx.role)
    and was.approval is :waiting
    and was.crossed_out_by is none
    and (entry.approval == :given(tx.user_id) or entry.approval == :refused(tx.user_id))
    and entry == Entry { ..was, approval: entry.approval }
}

fn is_crossing_out(was: Entry, entry: Entry, tx: Tx) -> Bool {
  is_answered = was.approval is :given(_) | :refused(_)
  is_own_slip = was.author_id == tx.user_id and tx.now <= was.recorded_at + 15m and not is_answered
  (roles.is_owner(tx.role) or is_own_slip)
    and was.crossed_out_by is none
    and entry == Entry { ..was, crossed_out_by: tx.user_id }
}

// ## Rests

// What anyone may add to the journal, the owner included.
pub fn rests_are_respected(before: State, after: State, tx: Tx) -> Bool {
  after.entries.all_changes(before.entries, (key, old_entry, new_entry) => {
    old_entry is not none
      or (new_entry is some(entry) and respects_rests(before, after, tx, key.0, key.1, entry))
  })
}

// An entry is ordinary just when it runs into none that was saved before it.
fn respects_rests(
  before: State,
  after: State,
  tx: Tx,
  tree_id: Str,
  number: Int,
  entry: Entry,
) -> Bool {
  is_owner = roles.is_owner(tx.role)

  // Leave tells which rests came after it by their numbers.
  if number <= before.entry_count(tree_id) { return false }
  if not is_owner and number != before.entry_count(tree_id) + 1 { return false }
  if clashes_within_change(before, after, tree_id, number, entry) { return false }
  clashes = rests.clashes(before, tree_id, entry.day, entry.rest_end)
  if clashes.is_empty() { return entry.approval is :not_needed }
  match entry.approval {
    :not_needed | :refused(_) => false
    :waiting => true
    :given(owner_id) => is_owner and owner_id == tx.user_id
    :given_in_advance(id) => before.requests.get(id) is some(leave)
      and is_leave_for(leave, tree_id, entry, clashes)
      and is_still_good(before, leave, planning.today(tx.now))
      and after.requests.get(id)?.status == :used
  }
}

// One change may add several entries, as the sample trees do, but none in another's rest.
fn clashes_within_change(
  before: State,
  after: State,
  tree_id: Str,
  number: Int,
  entry: Entry,
) -> Bool {
  // Saying this here shortens the proof for each mutation that adds just one entry.
  claim if after.entries.differs_only_at(before.entries, (tree_id, number)) { not result }

  rests.clashes(after, tree_id, entry.day, entry.rest_end)
    .any(other => { other < number and not before.entries.has((tree_id, other)) })
}

// requests.stet works this out separately, so that one slip can't change both.
fn is_leave_for(leave: Request, tree_id: Str, entry: Entry, clashes: [Int]) -> Bool {
  :approved(from, covers) = leave.status else return false
  leave.asker_id == entry.author_id
    and leave.tree_id == tree_id
    and leave.job_id == entry.job_id
    and from <= entry.day
    and not clashes.any(number => not covers.has(number))
}

// Leave is good while the tree is resting, only in the rests that it covers, and only until another
// has begun.
fn is_still_good(db: State, leave: Request, today: Date) -> Bool {
  claim if promises.is_good_leave(db, leave, today) { result }
  claim if promises.is_overtaken(db, leave, today) { not result }

  :approved(from, covers) = leave.status else return false
  running = rests.running(db, leave.tree_id, today)
  today < leave.lapses_on
    and not running.is_empty()
    and not running.any(number => not covers.has(number))
    and not rests.has_new(db, leave.tree_id, covers, leave.last_entry, from)
}

// Whatever day it's dated, someone else's work on a resting tree has the owner's leave, is put to
// her, or is marked for her to see.
pub fn work_in_rests_is_seen(before: State, after: State, tx: Tx) -> Bool {
  roles.is_owner(tx.role)
    or after.entries.all_changes(before.entries, (key, old_entry, new_entry) => {
      old_entry is not none
        or new_entry?.approval is some(:given_in_advance(_) | :waiting)
        or new_entry?.is_marked == true
        or not is_resting(before, key.0, tx)
    })
}

// A mark is only for an entry that she would otherwise not hear of.
pub fn only_late_work_is_marked(before: State, after: State, tx: Tx) -> Bool {
  after.entries.all_changes(before.entries, (key, old_entry, new_entry) => {
    if old_entry is none and new_entry is some(entry) and entry.is_marked {
      not roles.is_owner(tx.role)
        and entry.approval is :not_needed
        and is_resting(before, key.0, tx)
    } else {
      true
    }
  })
}

fn is_resting(db: State, tree_id: Str, tx: Tx) -> Bool {
  today = planning.today(tx.now)
  rests.ready_on(db, tree_id, today) > today
}

// ## Requests

// A request is made in its asker's name, and only moves forward. So leave is given once and used
// once, and nobody, not even the owner, can widen it or hand it to another person, job or tree.
pub fn requests_move_forward(before: State, after: State, tx: Tx) -> Bool {
  after.requests.all_changes(before.requests, (_, old_request, new_request) => {
    request = new_request else return false
    (is_asker, is_owner) = (request.asker_id == tx.user_id, roles.is_owner(tx.role))
    was = old_request
      else return is_asker
        and request.status is :waiting
        and request.reply.is_empty()
        and not request.is_end_mailed
    moved = Request { ..was, status: request.status }
    match (was.status, request.status) {
      (:waiting, :approved(_, _)) => is_owner
        and request == Request {
          ..moved,
          reply: request.reply,
          lapses_on: request.lapses_on,
          last_entry: request.last_entry,
        }
        and is_needed(after, request.tree_id, request.job_id)
        and is_for_todays_rests(before, request, planning.today(tx.now))
      (:waiting, :declined) => is_owner and request == Request { ..moved, reply: request.reply }
      (:waiting | :approved(_, _), :withdrawn) => (is_asker or is_owner) and request == moved
      (:approved(_, _), :used) => is_asker and request == moved
      // Anyone's entry can end leave, and its holder is then mailed.
      (:approved(_, _), :approved(_, _)) => request == Request { ..was, is_end_mailed: true }
        and not is_still_good(after, request, planning.today(tx.now))
      else => false
    }
  })
}

// New leave begins today, covers just the rests that are running, and lapses when they've ended.
fn is_for_todays_rests(db: State, leave: Request, today: Date) -> Bool {
  :approved(from, covers) = leave.status else return false
  running = rests.running(db, leave.tree_id, today)
  from == today
    and covers.all(number => running.has(number))
    and running.all(number => covers.has(number))
    and leave.lapses_on == rests.ready_on(db, leave.tree_id, today)
    and leave.last_entry == db.entry_count(leave.tree_id)
}
