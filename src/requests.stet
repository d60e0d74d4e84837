// Asking the owner for leave to work during a rest, and her answer.
import calls { Seen }
import time { Date }
import server/backend { Tx }
import ./access
import ./account
import ./notices
import ./planning
import ./promises
import ./rests
import ./state { Request, State }
import ./wording

pub type Note = state.Note

export mutation ask(
  edit db: State,
  edit tx: Tx,
  tree_id: Text,
  job_id: Text,
  reason: Note,
) -> Text {
  access.check_needs_to_ask(tx)
  _ = access.job_for_tree(db, tree_id, job_id)
  today = planning.today(tx.now)
  request = Request {
    tree_id,
    job_id,
    asker_id: tx.user_id,
    reason,
    asked_on: today,
    lapses_on: ready_on_if_resting(db, tree_id, today),
  }

  if db.requests.all().values().any(other => is_repeat(request, other)) {
    fail calls.invalid("You've already asked for that, and the owner hasn't answered yet.")
  }

  id = tx.new_id()
  db.requests.insert(id, request)
  asker = account.name_of(db, tx.user_id)
  notices.tell_owner(
    edit tx,
    "{asker} asks for leave to do {wording.work(db, tree_id, job_id)}, which is resting.",
  )
  id
}

fn is_repeat(request: Request, other: Request) -> Bool {
  (other.asker_id, other.tree_id, other.job_id)
      == (request.asker_id, request.tree_id, request.job_id)
    and other.status is :waiting
    and request.asked_on < other.lapses_on
}

// `seen` has the numbers of the entries whose rests she was shown. Her leave covers only those.
export mutation approve(edit db: State, edit tx: Tx, id: Text, seen: Seen<List<Int>>, reply: Note) {
  claim if succeeds {
    db.requests.row(id)?.status == :approved(from: planning.today(tx.now), covers: seen.value)
  }

  request = access.request_to_answer(db, tx, id)
  _ = access.job_for_tree(db, request.tree_id, request.job_id)
  today = planning.today(tx.now)
  (lapses_on, covers) =
    (ready_on_if_resting(db, request.tree_id, today), rests.running(db, request.tree_id, today))
  seen.check_unchanged(
    covers,
    "Not approved. This tree's rests have just changed, so look at them again.",
  )
  db.requests.put(id, Request {
    ..request,
    status: :approved(from: today, covers: covers),
    reply,
    lapses_on,
    last_entry: db.entry_count(request.tree_id),
  })

  (work, day) =
    (wording.work(db, request.tree_id, request.job_id), last_day(db, request.tree_id, today))
  notices.tell_asker(
    edit db,
    edit tx,
    request.asker_id,
    "The owner has approved {work}. Your leave is good through {wording.day(day)}.",
  )
}

export mutation decline(edit db: State, edit tx: Tx, id: Text, reply: Note) {
  claim if succeeds { db.requests.row(id)?.status == :declined }

  request = access.request_to_answer(db, tx, id)
  db.requests.put(id, Request { ..request, status: :declined, reply })
  tell_asker(edit db, edit tx, request, "declined")
}

// Whoever asked can change their mind, and so can the owner, until the work has been recorded.
export mutation withdraw(edit db: State, edit tx: Tx, id: Text) {
  claim if succeeds { db.requests.row(id)?.status == :withdrawn }

  request = access.request(db, id)
  if access.withdrawal_refusal(tx.user_id, tx.role, request) is some(reason) {
    fail calls.forbidden(reason)
  }

  db.requests.put(id, Request { ..request, status: :withdrawn })
  if request.asker_id != tx.user_id {
    tell_asker(edit db, edit tx, request, "taken back her leave for")
  }
}

fn tell_asker(edit db: State, edit tx: Tx, request: Request, verb: Str) {
  work = wording.work(db, request.tree_id, request.job_id)
  notices.tell_asker(edit db, edit tx, request.asker_id, "The owner has {verb} {work}.")
}

// The last day of leave that's good today. It can be earlier than when the leave was given, since
// the longest of its rests may have been crossed out.
pub fn last_day(db: State, tree_id: Str, today: Date) -> Date {
  rests.ready_on(db, tree_id, today).plus_days(-1) else panic("there's a day before today")
}

fn ready_on_if_resting(db: State, tree_id: Str, today: Date) -> Date {
  ready = rests.ready_on(db, tree_id, today)
  if ready == today {
    fail calls.invalid("This tree isn't resting, so the work needs no approval.")
  }

  ready
}

// Where a request stands today. Leave is `overtaken` once a rest that it doesn't cover has begun.
// It's `on_hold` while the owner has put its job or its tree aside.
pub type Stage = waiting | approved | on_hold | overtaken | declined | withdrawn | done | lapsed

pub fn stage_of(db: State, request: Request, today: Date) -> Stage {
  claim (result is :approved) == promises.is_good_leave(db, request, today)
  claim if result is :overtaken { promises.is_overtaken(db, request, today) }
  claim (result is :approved | :on_hold | :overtaken)
    == (request.status is :approved(_, _)
      and today < request.lapses_on
      and rests.runs_into_any(db, request.tree_id, today, today))

  // Closed requests pile up, so the journal is only read for one that may still be open.
  may_be_open = request.status is :waiting | :approved(_, _) and today < request.lapses_on
  (tree_id, last_entry) = (request.tree_id, request.last_entry)
  running = if may_be_open { rests.running(db, tree_id, today) } else { [] }
  match request.status {
    :declined => :declined
    :withdrawn => :withdrawn
    :used => :done
    _ if running.is_empty() => :lapsed
    :waiting => :waiting
    :approved(_, covers) if not running.all(number => covers.has(number)) => :overtaken
    :approved(from, covers) if rests.has_new(db, tree_id, covers, last_entry, from) => :overtaken
    :approved(_, _) if not access.is_needed(db, tree_id, request.job_id) => :on_hold
    :approved(_, _) => :approved
  }
}

// The id of an approved request that lets this person do this work in spite of the rests that it
// runs into. It has to be good today, whatever day the work is dated, since that's what the owner
// sees of it.
pub fn find_leave(
  db: State,
  user_id: Str,
  tree_id: Str,
  job_id: Str,
  day: Date,
  rest_end: Date,
  today: Date,
) -> Text? {
  claim if result is some(id) {
    promises.is_leave(db, id, user_id, tree_id, job_id, day, rest_end, today)
  }

  claim if result is none {
    every id: Text {
      not promises.is_leave(db, id, user_id, tree_id, job_id, day, rest_end, today)
    }
  }

  clashes = rests.clashes(db, tree_id, day, rest_end)
  db.requests.all().keys().first_where(id => {
    db.requests.get(id) is some(request)
      and request.status is :approved(from, covers)
      and (request.asker_id == user_id and request.tree_id == tree_id and request.job_id == job_id)
      and day >= from
      and clashes.all(number => covers.has(number))
      and stage_of(db, request, today) is :approved
  })
}
