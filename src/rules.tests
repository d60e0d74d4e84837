// These tests break each rule on purpose. The mutations never do, so nothing else would notice if a
// rule were weakened or removed.
import server/private_rows
import ./helpers { on }
import ./roles { Role }
import ./state { Job, JobDetails, OwnSettings, Tree, TreeDetails, TreeJob }

const repotting = Job { details: JobDetails { name: "Repotting", months: [3], rest_days: 30 } }
const pine = Tree { details: TreeDetails { name: "Old Pine", species: "Black pine" } }

fn noon(day: Str) -> Moment { time.parse("{day}T12:00:00+09:00") else panic("not a date") }

const now = noon("2027-03-01")

const asked = Request {
  tree_id: "pine",
  job_id: "repot",
  asker_id: "ken",
  reason: "",
  asked_on: on("2027-01-15"),
  lapses_on: on("2027-02-09"),
}

const approved = Request {
  ..asked,
  status: :approved(from: on("2027-01-15"), covers: [1]),
  last_entry: 1,
}

fn advice_by(author_id: Str) -> state.Advice {
  state.Advice { text: "Wait.", author_id, day: on("2027-03-01") }
}

fn repotted(day: Str, author_id: Str) -> Entry {
  rest_end = planning.rest_end(on(day), 30)
  Entry { job_id: "repot", day: on(day), rest_end, note: "", author_id, recorded_at: now }
}

// Yui repotted the pine on January 10, so it rested until February 9. She has just repotted the
// maple, and Ken has made four reports of it: one waiting, one refused, one approved and one that
// he has crossed out.
fn garden() -> State {
  var db = State {}
  db.jobs.insert("repot", repotting)
  db.trees.insert("pine", pine)
  db.entries.insert(("pine", 1), Entry { ..repotted("2027-01-10", "yui"), recorded_at: now - 16m })
  db.entries.insert(("maple", 1), repotted("2027-03-01", "yui"))
  report = Entry { ..repotted("2027-03-01", "ken"), approval: :waiting }
  db.entries.insert(("maple", 2), report)
  db.entries.insert(("maple", 3), Entry { ..report, approval: :refused("owner") })
  db.entries.insert(("maple", 4), Entry { ..report, approval: :given("owner") })
  db.entries.insert(("maple", 5), Entry { ..report, crossed_out_by: "ken" })
  db.advice.insert(("pine", "a"), advice_by("teacher"))
  db.requests.insert("asked", asked)
  db.requests.insert("leave", approved)
  db
}

// Whether the rules let this user make an edit. Those called "owner" and "teacher" have those
// roles, and anyone else is a helper.
fn is_allowed(user_id: Str, make_edit: fn(edit State)) -> Bool {
  is_allowed_in(garden(), now, user_id, make_edit)
}

fn is_allowed_in(before: State, at: Moment, user_id: Str, make_edit: fn(edit State)) -> Bool {
  role = Role.from_name(user_id) else :helper
  var after = copy before, tx = saved_state.fake_tx(user_id, at, role.rank())
  make_edit(edit after)
  saved_state.run_rules(before, after, edit tx)
  tx.broken_rule is none
}

test "only the owner can set someone else's name" {
  expect is_allowed(each("ken", "owner"), db => db.names.put("ken", "Kenji"))
  expect not is_allowed(each("yui", "teacher"), db => db.names.put("ken", "Kenji"))
}

test "not even the owner gives two people, jobs or trees one name" {
  expect not is_allowed("owner", db => db.jobs.put("new", repotting))
  expect not is_allowed("owner", db => db.trees.put("new", pine))
  expect not is_allowed("owner", db => {
    db.names.put("ken", "Kenji")
    db.names.put("yui", "KENJI")
  })
}

test "nor a name that can't be seen, or that reorders its letters" {
  name = each("\u{2800}", "\u{202e}iuY")
  expect not is_allowed("owner", db => db.names.put("ken", name))
  expect not is_allowed("owner", db => db.jobs.put("new", Job {
    details: JobDetails { ..repotting.details, name },
  }))

  expect not is_allowed("owner", db => db.trees.put("new", Tree {
    details: TreeDetails { ..pine.details, name },
  }))
}

test "only the owner changes the jobs" {
  retired = Job { details: JobDetails { ..repotting.details, name: "Potting" }, is_retired: true }
  expect is_allowed("owner", db => db.jobs.put(each("repot", "new"), retired))
  expect not is_allowed(each("ken", "teacher"), db => db.jobs.put(each("repot", "new"), retired))
}

test "only the owner changes the trees" {
  note = private_rows.Private(state.for_the_owner, state.PrivateNote { text: "Mine now." })
  expect not is_allowed("teacher", db => db.private_notes.put("pine", note))

  archived = Tree { details: TreeDetails { ..pine.details, name: "Late Pine" }, is_archived: true }
  expect is_allowed("owner", db => db.trees.put(each("pine", "new"), archived))
  expect not is_allowed(each("ken", "teacher"), db => db.trees.put(each("pine", "new"), archived))
}

test "only the owner sets or clears a tree's own settings" {
  var before = garden()
  before.own_settings.put(("pine", "repot"), TreeJob { own: OwnSettings { rest_days: 60 } })
  (who, own) =
    (each("ken", "teacher", "owner"), TreeJob { own: OwnSettings { frequency: :any_time } })
  key = (Text(each("pine", "maple")), Text("repot"))
  expect is_allowed_in(before, now, who, db => db.own_settings.put(key, own)) == (who == "owner")
  expect is_allowed_in(before, now, who, db => db.own_settings.remove(("pine", "repot")))
    == (who == "owner")
}

test "not even the owner removes a job or a tree" {
  expect not is_allowed("owner", db => db.jobs.remove("repot"))
  expect not is_allowed("owner", db => db.trees.remove("pine"))
}

fn may_add(user_id: Str, entry: Entry) -> Bool {
  is_allowed(user_id, db => db.entries.put(("pine", 2), entry))
}

test "a new entry is its author's own, is for a day that has come, and has its job's rest" {
  who = each("ken", "owner")
  honest = repotted("2027-03-01", who)
  expect may_add(who, honest)
  expect not may_add(who, repotted("2027-03-01", "yui"))
  expect not may_add(who, repotted("2027-03-02", who))
  expect not may_add(who, Entry { ..honest, rest_end: on("2027-03-30") })
  expect not may_add(who, Entry { ..honest, recorded_at: now + 1h })
  expect not may_add(who, Entry { ..honest, crossed_out_by: who })
  expect may_add(who, repotted("1900-01-01", who)) and not may_add(who, repotted("1899-12-31", who))
}

test "a new entry has its tree's own rest, and not the job's or another tree's" {
  var before = garden()
  own_rest = each(0, 60)
  before.own_settings.put(("pine", "repot"), TreeJob { own: OwnSettings { rest_days: own_rest } })
  before.own_settings.put(("maple", "repot"), TreeJob { own: OwnSettings { rest_days: 10 } })
  (who, rest) = (each("ken", "owner"), each(0, 10, 30, 60))
  entry = Entry {
    ..repotted("2027-03-01", who),
    rest_end: planning.rest_end(on("2027-03-01"), rest),
  }

  expect is_allowed_in(before, now, who, db => db.entries.put(("pine", 2), entry))
    == (rest == own_rest)
}

test "a new entry, or new leave, is for a job that its tree needs" {
  var before = garden()
  match each("retired", "archived", "skipped") {
    "retired" => before.jobs.put("repot", Job { ..repotting, is_retired: true })
    "archived" => before.trees.put("pine", Tree { ..pine, is_archived: true })
    else => before.trees.put("pine", Tree {
      details: TreeDetails { ..pine.details, skipped_jobs: ["repot"] },
    })
  }

  who = each("ken", "owner")
  expect not is_allowed_in(
    before,
    now,
    who,
    db => db.entries.put(("pine", 2), repotted("2027-03-01", who)),
  )
  expect not may_save("owner", "asked", approved, before: before)
}

test "the journal is never rewritten" {
  who = each("yui", "owner")
  expect not is_allowed(who, db => db.entries.remove(("pine", 1)))
  expect not is_allowed(who, db => db.entries.put(("pine", 1), repotted("2027-01-01", "yui")))
}

test "only the owner can approve work during a rest" {
  (who, day) = (each("ken", "teacher", "owner"), each("2027-01-10", "2027-02-08", "2026-12-12"))
  expect not may_add(who, repotted(day, who))
  expect may_add(who, Entry { ..repotted(day, who), approval: :given(who) }) == (who == "owner")
  expect may_add(who, repotted(each("2027-02-09", "2026-12-11"), who))
}

test "the owner's own approval is in her name, and is only for work in a rest" {
  expect not may_add("owner", Entry { ..repotted("2027-01-20", "owner"), approval: :given("ken") })
  expect not may_add("owner", Entry {
    ..repotted("2027-02-09", "owner"),
    approval: each(state.Approval.given("owner"), state.Approval.waiting),
  })
}

test "two entries in one change can't overlook each other" {
  who = each("ken", "owner")
  expect not is_allowed(who, db => {
    for number in 2..=3 {
      db.entries.put(("pine", number), repotted("2027-03-01", who))
    }
  })

  expect is_allowed("owner", db => {
    db.entries.put(("pine", 2), repotted("2026-10-01", "owner"))
    db.entries.put(("pine", 3), repotted("2027-03-01", "owner"))
  })
}

test "a low number doesn't put an entry ahead of a rest that's already saved" {
  who = each("ken", "owner")
  day = each("2027-01-20", "2027-03-01")
  expect not is_allowed(who, db => db.entries.put(("pine", 0), repotted(day, who)))
}

test "a helper can report work in a rest, but can't mark it as answered" {
  in_rest = repotted("2027-01-20", "ken")
  expect may_add("ken", Entry { ..in_rest, approval: :waiting })
  expect not may_add("ken", Entry { ..in_rest, approval: :given(each("ken", "owner")) })
  expect not may_add("ken", Entry { ..in_rest, approval: :refused("owner") })
}

// The maple is resting and the pine isn't. Neither has an entry that work in 2026 runs into.
test "late work is marked just when someone other than the owner records it on a resting tree" {
  var before = garden()
  before.trees.put("maple", Tree { details: TreeDetails { name: "Momiji", species: "Maple" } })
  (who, tree_id, is_marked) =
    (each("ken", "teacher", "owner"), each("maple", "pine"), each(false, true))
  entry = Entry { ..repotted("2026-03-01", who), is_marked }
  key = (Text(tree_id), before.entry_count(tree_id) + 1)
  expect is_allowed_in(before, now, who, db => db.entries.put(key, entry))
    == (is_marked == (who != "owner" and tree_id == "maple"))
}

test "work that's put to the owner isn't marked" {
  report = Entry {
    ..repotted("2027-01-20", "ken"),
    recorded_at: noon("2027-01-20"),
    approval: :waiting,
  }

  is_marked = each(false, true)
  expect is_allowed_in(garden(), report.recorded_at, "ken", db => {
    db.entries.put(("pine", 2), Entry { ..report, is_marked })
  }) == not is_marked
}

test "not even the owner adds a mark later, or takes one off" {
  var before = garden()
  was_marked = each(false, true)
  _ = before.entries.update(("pine", 1), entry => { entry.is_marked = was_marked })
  crosser = each(none, some(Text("owner")))
  expect not is_allowed_in(before, now, "owner", db => {
    _ = db.entries.update(("pine", 1), entry => {
      entry.is_marked = not was_marked
      entry.crossed_out_by = crosser
    })
  })
}

fn may_answer(user_id: Str, number: Int, approval: state.Approval) -> Bool {
  is_allowed(user_id, db => {
    _ = db.entries.update(("maple", number), entry => { entry.approval = approval })
  })
}

test "only the owner answers a report, and in her own name" {
  expect may_answer("owner", 2, :given("owner")) and may_answer("owner", 2, :refused("owner"))
  expect not may_answer("ken", 2, each(state.Approval.given("ken"), state.Approval.not_needed))
  expect not may_answer("owner", 2, :given("ken")) and not may_answer("owner", 1, :given("owner"))
}

test "a report is answered once, and not after it's crossed out" {
  expect not may_answer("owner", each(3, 5), :given("owner"))
  expect not may_answer("owner", each(4, 5), :refused("owner"))
}

fn may_cross_out(user_id: Str, key: (Text, Int), in_name_of: Str) -> Bool {
  is_allowed(user_id, db => {
    _ = db.entries.update(key, entry => { entry.crossed_out_by = in_name_of })
  })
}

test "a helper can only cross out an entry that they've just made" {
  expect may_cross_out("yui", ("maple", 1), "yui") and may_cross_out("owner", ("pine", 1), "owner")
  expect not may_cross_out("ken", ("maple", 1), "ken")
  expect not may_cross_out("yui", ("pine", 1), "yui")
  expect not may_cross_out("yui", ("maple", 1), "owner")
}

test "only the owner can cross out a report that she has answered" {
  answered = each(3, 4)
  expect may_cross_out("ken", ("maple", 2), "ken")
  expect not may_cross_out("ken", ("maple", answered), "ken")
  expect may_cross_out("owner", ("maple", answered), "owner")
}

// Ken's leave is for the pine's first rest, whose last day is February 8.
fn may_use(
  user_id: Str,
  id: Str,
  day: Str,
  is_spent: Bool = true,
  today: Str = "2027-02-08",
  before: State = garden(),
) -> Bool {
  at = noon(today)
  entry = Entry {
    ..repotted(day, user_id),
    rest_end: planning.rest_end(on(day), before.jobs.get("repot")?.details.rest_days else never),
    recorded_at: at,
    approval: :given_in_advance(id),
  }

  is_allowed_in(before, at, user_id, db => {
    db.entries.put(("pine", before.entry_count("pine") + 1), entry)
    if is_spent {
      _ = db.requests.update(id, request => { request.status = :used })
    }
  })
}

test "leave has to be the helper's own, be approved, and be used up" {
  expect may_use("ken", "leave", "2027-01-15")
  expect not may_use("ken", "leave", "2027-01-15", is_spent: false)
  expect not may_use("ken", "leave", "2027-01-14") and not may_use("yui", "leave", "2027-01-15")
  expect not may_use("ken", each("asked", "unknown"), "2027-01-15")
}

test "leave is for one job on one tree, and the rests that it names" {
  var db = garden()
  db.requests.put(
    "leave",
    each(
      Request { ..approved, job_id: "prune" },
      Request { ..approved, tree_id: "maple" },
      Request { ..approved, status: :approved(from: on("2027-01-15"), covers: [2]) },
      Request { ..approved, status: :used },
    ),
  )

  expect not may_use("ken", "leave", "2027-01-15", before: db)
}

test "leave can't be used once its rests have ended, or while another is running" {
  expect not may_use("ken", "leave", "2027-01-15", today: "2027-02-09")

  // This leave was also for a longer rest, which has been crossed out.
  var db = garden()
  _ = db.requests.update("leave", leave => { leave.lapses_on = on("2027-06-01") })
  expect not may_use("ken", "leave", "2027-01-15", today: "2027-02-09", before: db)

  // With a job that has no rest, work on January 15 doesn't run into the one from February 1.
  db.jobs.put("repot", Job { details: JobDetails { ..repotting.details, rest_days: 0 } })
  expect may_use("ken", "leave", "2027-01-15", before: db)
  db.entries.insert(("pine", 2), repotted("2027-02-01", "yui"))
  expect not may_use("ken", "leave", "2027-01-15", before: db)
}

test "leave can't be used after another rest has come and gone" {
  var db = garden()
  db.jobs.put("repot", Job { details: JobDetails { ..repotting.details, rest_days: 0 } })

  // Work that's only now recorded, and whose rest was over by January 15, makes no difference.
  db.entries.insert(("pine", 2), repotted("2026-12-16", "yui"))
  expect may_use("ken", "leave", "2027-02-08", before: db)
  gone = each(repotted("2026-12-17", "yui"), Entry {
    ..repotted("2027-02-01", "yui"),
    crossed_out_by: "yui",
  })

  db.entries.insert(("pine", 3), gone)
  expect not may_use("ken", "leave", "2027-02-08", before: db)
}

// Whether this user may save the request on January 15, during the pine's first rest.
fn may_save(user_id: Str, id: Str, request: Request, before: State = garden()) -> Bool {
  is_allowed_in(before, noon("2027-01-15"), user_id, db => db.requests.put(id, request))
}

test "only the owner answers a request" {
  answer = each(approved, Request { ..asked, status: :declined })
  expect may_save("owner", "asked", Request { ..answer, reply: "Mind the buds." })
  expect not may_save(each("ken", "teacher"), each("asked", "leave", "new"), Request {
    ..answer,
    reply: "I said so.",
  })
}

test "a request is made by its asker, withdrawn by them or the owner, and used by them alone" {
  who = each("ken", "yui", "owner")
  expect may_save(who, "new", asked) == (who == "ken")
  (id, saved) = each(("asked", asked), ("leave", approved))
  expect may_save(who, id, Request { ..saved, status: :withdrawn }) == (who != "yui")
  expect may_save(who, "leave", Request { ..approved, status: :used }) == (who == "ken")
  expect not may_save(who, "asked", Request { ..asked, status: :used })
  expect not is_allowed(who, db => db.requests.remove("asked"))
}

test "the owner's leave is for what was asked, from today, and for just the running rests" {
  expect not may_save(
    "owner",
    "asked",
    each(
      Request { ..approved, status: :approved(from: on("2027-01-15"), covers: [1, 2]) },
      Request { ..approved, status: :approved(from: on("2027-01-15"), covers: []) },
      Request { ..approved, status: :approved(from: on("2027-01-14"), covers: [1]) },
      Request { ..approved, last_entry: 2 },
      Request { ..approved, lapses_on: on("2027-02-10") },
      Request { ..approved, asker_id: "yui" },
      Request { ..approved, job_id: "prune" },
    ),
  )
}

test "not even the owner can widen leave, bring it back or give it unasked" {
  var db = garden()
  db.entries.insert(("pine", 2), repotted("2027-01-10", "yui"))
  wider = Request {
    ..asked,
    status: :approved(from: on("2027-01-15"), covers: [1, 2]),
    last_entry: 2,
  }

  expect may_save("owner", "asked", wider, before: db)
  expect not may_save("owner", each("leave", "new"), wider, before: db)

  closed = each(state.RequestStatus.used, :declined, :withdrawn)
  db.requests.put("leave", Request { ..asked, status: closed })
  expect not may_save("owner", "leave", each(wider, asked), before: db)
}

test "leave's end is only noted as mailed once it has ended, and that's never undone" {
  (who, mailed) = (each("yui", "owner"), Request { ..approved, is_end_mailed: true })
  expect not may_save(who, "leave", mailed)
  expect not may_save("ken", "new", Request { ..asked, is_end_mailed: true })

  var db = garden()
  db.entries.insert(("pine", 2), repotted("2027-01-15", "yui"))
  expect may_save(who, "leave", mailed, before: db)
  db.requests.put("leave", mailed)
  expect not may_save(who, "leave", approved, before: db)
}

test "advice is a teacher's or the owner's own" {
  expect is_allowed("teacher", db => db.advice.put(("pine", "b"), advice_by("teacher")))
  expect not is_allowed(
    each("ken", "owner"),
    db => db.advice.put(("pine", "b"), advice_by("teacher")),
  )
  expect not is_allowed("ken", db => db.advice.put(("pine", "b"), advice_by("ken")))
  expect is_allowed(each("teacher", "owner"), db => db.advice.remove(("pine", "a")))
  expect not is_allowed("ken", db => db.advice.remove(("pine", "a")))
}

test "not even the owner changes or stops a helper's mail" {
  var db = garden()
  db.unsent_mail.insert(("ken", 1), "Please wait.")
  who = each("ken", "owner", "")
  expect not is_allowed_in(db, now, who, draft => draft.unsent_mail.put(("ken", 1), "Go ahead."))
  expect is_allowed_in(db, now, who, draft => draft.unsent_mail.remove(("ken", 1))) == (who == "")
}
