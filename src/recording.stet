// Adding work to a tree's journal. Every entry takes the same three steps:
// 1. `prepare` builds it, and finds the entries that it clashes with.
// 2. If there are any, it needs an approval. Only this step differs between the ways to record.
// 3. `save` checks that it costs no season unwarned, does what its approval calls for, and adds it.
//
// So a rest that's in the way is told of before a lost season, since trying again wouldn't help.
// The steps are one transaction, so they see an entry that was saved a moment earlier, whatever the
// caller's screen shows. Each mutation here returns its entry's number.
import calls { Seen }
import time { Date }
import server/backend { Tx }
import ../share/refusals { not_saved }
import ./access
import ./account
import ./marks
import ./notices
import ./own_settings
import ./planning
import ./plans
import ./promises
import ./requests
import ./rests
import ./state { Entry, Request, State }
import ./wording

part amending

pub type Note = state.Note

// The new date that the caller's screen gave for each job that would miss its season, by job id.
pub type Warned = Map<Text, Date>

pub data Work {
  tree_id: Text,
  job_id: Text,
  day: Date,
  is_day_chosen: Bool = false,  // If not, `day` is only what the caller's screen took for today.
  note: Note = "",
  warned: Warned = Map(),
}

// ## The ways to record

// Records work that needs no approval, or that the caller already has the owner's leave for.
export mutation record(edit db: State, edit tx: Tx, work: Work) -> Int {
  // It's accepted just when the form would say that nothing is in the way.
  claim succeeds
    == (promises.is_possible(old db, work, planning.today(tx.now))
      and promises.work_keeps_unwarned_seasons(old db, work, planning.today(tx.now))
      and promises.hurdle(
        old db,
        tx.user_id,
        tx.role,
        work.tree_id,
        work.job_id,
        work.day,
        planning.today(tx.now),
      ) is some(:no_rest | :has_leave))
  claim if succeeds { promises.is_saved(old db, db, work, result) }

  var (entry, clashes) = prepare(db, tx, work)
  if clashes.last() is some(latest) {
    id = requests.find_leave(
      db,
      tx.user_id,
      work.tree_id,
      work.job_id,
      work.day,
      entry.rest_end,
      planning.today(tx.now),
    ) else fail clash_error(db, tx, work, latest)
    entry.approval = :given_in_advance(id)
  }

  save(edit db, edit tx, work, entry)
}

// For the garden's Done button. It takes no day, since the caller's screen may be yesterday's.
export mutation record_today(
  edit db: State,
  edit tx: Tx,
  tree_id: Text,
  job_id: Text,
  warned: Warned,
) -> Int {
  spec today = planning.today((old tx).now)
  spec work = Work { tree_id, job_id, day: today, note: "", warned }
  claim succeeds
    == (promises.is_possible(old db, work, today)
      and promises.work_keeps_unwarned_seasons(old db, work, today)
      and promises.hurdle(old db, tx.user_id, tx.role, tree_id, job_id, today, today)
        is some(:no_rest | :has_leave))
  claim if succeeds { promises.is_saved(old db, db, work, result) }

  record(edit db, edit tx, Work { tree_id, job_id, day: planning.today(tx.now), warned })
}

// The owner approves her own work. `seen` has the numbers of the entries whose rests she was shown.
export mutation record_in_rest(
  edit db: State,
  edit tx: Tx,
  work: Work,
  seen: Seen<List<Int>>,
) -> Int {
  claim if succeeds { promises.is_saved(old db, db, work, result) }
  claim if succeeds {
    promises.work_keeps_unwarned_seasons(old db, work, planning.today(tx.now))
  }

  claim if succeeds {
    db.entries.row((work.tree_id, old db.entry_count(work.tree_id) + 1)) is some(saved)
      and every number: Int {
        seen.value.has(number)
          == rests.runs_into(old db, work.tree_id, number, saved.day, saved.rest_end)
      }
  }

  access.check_owner(tx, "approve work during a rest")
  var (entry, clashes) = prepare(db, tx, work)
  seen.check_unchanged(
    clashes,
    not_saved("This tree's rests have just changed, so look at them again."),
  )
  if not clashes.is_empty() { entry.approval = :given(tx.user_id) }
  save(edit db, edit tx, work, entry)
}

// For work that was done before its doer knew of a rest. Refusing it would leave the journal wrong,
// and every suggested date too early, so it's saved as unapproved and put to the owner.
export mutation report(edit db: State, edit tx: Tx, work: Work) -> Int {
  claim succeeds
    == (promises.is_possible(old db, work, planning.today(tx.now))
      and promises.work_keeps_unwarned_seasons(old db, work, planning.today(tx.now)))
  claim if succeeds { promises.is_saved(old db, db, work, result) }

  var (entry, clashes) = prepare(db, tx, work)
  if not clashes.is_empty() { entry.approval = :waiting }
  save(edit db, edit tx, work, entry)
}

// For the sample trees, whose work is planned to need no approval.
pub fn record_outside_rests(edit db: State, edit tx: Tx, work: Work) {
  (entry, clashes) = prepare(db, tx, work)
  if clashes.last() is some(latest) { fail clash_error(db, tx, work, latest) }
  _ = save(edit db, edit tx, work, entry)
}

// ## The steps that they share

// Returns the entry, as one that needs no approval, and the numbers of those that it clashes with.
fn prepare(db: State, tx: Tx, work: Work) -> (Entry, List<Int>) {
  entry = new_entry(db, tx, work)
  clashes = rests.clashes(db, work.tree_id, entry.day, entry.rest_end)
  (entry, clashes)
}

fn save(edit db: State, edit tx: Tx, work: Work, take entry: Entry) -> Int {
  // No request changes, except for leave that the entry names.
  claim if old entry.approval is :given_in_advance(id) {
    db.requests.differs_only_at((old db).requests, id)
  } else {
    identical(db.requests, (old db).requests)
  }

  check_warned(db, work, entry, planning.today(tx.now))
  match entry.approval {
    :not_needed => marks.add_if_it_applies(db, edit tx, work.tree_id, edit entry)
    :given_in_advance(id) =>
      db.requests.put(id, Request { ..access.request(db, id), status: :used })
    :waiting => {
      (who, what) = (account.name_of(db, tx.user_id), wording.work(db, work.tree_id, work.job_id))
      notices.tell_owner(edit tx, "{who} reports having done {what} during a rest.")
    }
    :given(_) | :refused(_) => {}  // The owner knows of it.
  }

  number = db.entry_count(work.tree_id) + 1
  db.entries.insert((work.tree_id, number), entry)
  number
}

fn new_entry(db: State, tx: Tx, work: Work) -> Entry {
  // No entry gets an earlier day that its author didn't choose.
  claim if succeeds and not work.is_day_chosen { result.day == planning.today(tx.now) }

  job = access.job_for_tree(db, work.tree_id, work.job_id)
  rest_days = own_settings.applied(db, work.tree_id, work.job_id, job.details).rest_days
  check_day(work, planning.today(tx.now))
  Entry {
    job_id: work.job_id,
    day: work.day,
    rest_end: planning.rest_end(work.day, rest_days),
    note: work.note,
    author_id: tx.user_id,
    recorded_at: tx.now,
  }
}

fn check_day(work: Work, today: Date) {
  if work.day != today and not work.is_day_chosen {
    fail calls.invalid(not_saved("The day has changed, and it's now {wording.day(today)}."))
  }

  if work.day > today {
    fail calls.invalid("That day hasn't come yet. Record work once it's done.", field: "day")
  }

  // A mistyped year would leave the tree looking rested.
  if work.day.year < 1900 {
    fail calls.invalid("Check the year. That one is before 1900.", field: "day")
  }
}

// The screen may have been yesterday's, or the owner may have changed a job since it was drawn.
fn check_warned(db: State, work: Work, entry: Entry, today: Date) {
  claim succeeds
    == (work.day != today
      or db.trees.has(work.tree_id)
        and promises.rest_keeps_unwarned_seasons(
          db, work.tree_id, work.job_id, today, entry.rest_end, work.warned,
        ))

  if work.day != today { return }
  unwarned =
    plans.unwarned_delays(db, work.tree_id, work.job_id, today, entry.rest_end, work.warned)
  if unwarned.is_empty() { return }
  losses = unwarned.map(it => "{it.job} miss its season and wait until {wording.day(it.to)}")
  fail calls.invalid(
    not_saved("This would make {losses.join(", and ")}. Try again if you mean to.")
  )
}

// Says which entry is in the way, since the caller's screen may not show it yet.
fn clash_error(db: State, tx: Tx, work: Work, number: Int) -> calls.CallError {
  other = access.entry(db, work.tree_id, number)
  (who, job) = (account.name_of(db, other.author_id), access.job_of(db, other.job_id).name)
  when = if tx.now - other.recorded_at < 5m { "has just recorded" } else { "recorded" }
  reason = if other.day <= work.day {
    "so the tree rests until {wording.day(other.rest_end)}"
  } else {
    "which would fall in the rest after this job"
  }

  calls.forbidden(
    not_saved(
      "{who} {when} {job} for {wording.day(other.day)}, {reason}. Only the owner can approve work during a rest."
    )
  )
}
