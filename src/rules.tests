// These tests break each rule on purpose. The mutations never do, so nothing else would notice if a
// rule were weakened or removed.
import ./roles { Role }
import ./state { Job, JobDetails, Tree, TreeDetails }

const repotting = Job { details: JobDetails { name: "Repotting", months: [3], rest_days: 30 } }
const pine = Tree { details: TreeDetails { name: "Old Pine", species: "Black pine" } }

fn garden() -> State {
  var db = State {}
  db.jobs.insert("repot", repotting)
  db.trees.insert("pine", pine)
  db
}

// Whether the rules let this user make an edit. Those called "owner" and "teacher" have those
// roles, and anyone else is a helper.
fn is_allowed(user_id: Str, make_edit: fn(edit State)) -> Bool {
  role = Role.from_name(user_id) else :helper
  before = garden()
  var after = copy before, tx = saved_state.fake_tx(user_id, Moment.epoch(), role.rank())
  make_edit(edit after)
  saved_state.run_rules(before, after, edit tx)
  tx.broken_rule is none
}

test "only the owner can set someone else's name" {
  expect is_allowed(each("ken", "owner"), db => db.names.put("ken", "Kenji"))
  expect not is_allowed(each("yui", "teacher"), db => db.names.put("ken", "Kenji"))
}

test "only the owner changes the jobs" {
  retired = Job { ..repotting, is_retired: true }
  expect is_allowed("owner", db => db.jobs.put("repot", retired))
  expect not is_allowed(each("ken", "teacher"), db => db.jobs.put(each("repot", "new"), retired))
}

test "only the owner changes the trees" {
  archived = Tree { ..pine, is_archived: true }
  expect is_allowed("owner", db => db.trees.put("pine", archived))
  expect not is_allowed(each("ken", "teacher"), db => db.trees.put(each("pine", "new"), archived))
}
