import server/access_test { Customer }
import server/scenarios { anonymous }
import server/two_worlds
import ./account { signed_in }
import ./helpers { on }
import ./jobs { JobDetails }
import ./main { play }
import ./people { invited }
import ./recording { Work }
import ./trees { TreeDetails }
import ./requests
import ./advice
import ./private_notes
import ./plans
import ./outlook
import ./samples

// Everyone looks after the same trees, so this tests the roles, and that strangers are kept out. It
// finds each export by itself.
test "each route is kept to those who may use it" with scenarios {
  set_time_limit(5m)
  access_test.run(play, set_up_users, [:shared("/*")])
}

// This plays a scene twice, changing only a secret, and fails if any route then sends an outsider
// something different.
test "only the owner can tell what someone's email address is" with scenarios {
  set_time_limit(5m)
  two_worlds.run(play, worlds => {
    (owner, (bo, bo_id)) = (signed_in("owner"), invited("bo"))
    tree_id = owner.send(Server.trees.add(TreeDetails { name: "Pine", species: "Pine" }))
    job_id = owner.send(Server.jobs.add(JobDetails { name: "Wiring", months: [3], rest_days: 14 }))
    _ = worlds.secretly_either(
      owner: owner,
      outsiders: [bo, anonymous()],
      () => owner.post_call(Server.people.invite("Ann", "ann@example.com", :helper)),
      () => owner.post_call(Server.people.invite("Ann", "amy@example.com", :helper)),
    )

    // The test can't make up these calls by itself.
    for outsider in [bo, anonymous()] {
      _ = outsider.post_call(Server.outlook.of_work(tree_id, job_id, on("2027-03-01")))
      _ = outsider.post_call(Server.people.set_role(bo_id, :teacher))
      _ = outsider.post_call(Server.private_notes.save(tree_id, calls.Edit.of("", "Mine")))
      _ = outsider.post_call(Server.samples.add_usual_jobs())
      _ = outsider.post_call(Server.samples.add_sample_trees())
    }
  })
}

// Each role's list says what it may use, so a route that's added later is refused too.
const refused_to_visitors = """
  /_calls/* except /_calls/account/sign_in /_calls/account/has_owner /_calls/reset/*
  /_calls/session /_calls/sign_out
  """

const refused_to_helpers = """
  /_calls/* except /_calls/account/* /_calls/reset/* /_calls/session /_calls/sign_out
  /_calls/jobs/list /_calls/journal/of_tree /_calls/journal/fate /_calls/recording/record_today
  /_calls/recording/record /_calls/recording/report /_calls/recording/cross_out /_calls/plans/*
  /_calls/outlook/of_work /_calls/requests/ask /_calls/requests/withdraw /_calls/inbox/*
  /_calls/advice/of_tree /_calls/advice/remove /_calls/garden_journal/page
  """

// This is called twice, on one server. It uses each route that needs a tree in a certain state, so
// that the test has a working request to copy.
fn set_up_users(name: Str) -> Customer {
  (owner, helper, teacher) =
    (signed_in("owner"), invited(name).0, invited("sensei-{name}", :teacher).0)
  (leaver, leaver_id) = invited("left-{name}")
  owner.send(Server.people.set_disabled(leaver_id, true))

  tree_id = owner.send(Server.trees.add(TreeDetails { name, species: "Pine" }))
  job_id = owner.send(Server.jobs.add(JobDetails { name, months: [3], rest_days: 30 }))
  work = Work { tree_id, job_id, day: on("2027-03-01") }
  _ = helper.send(Server.recording.record(work))
  _ = helper.send(Server.recording.report(work))
  _ = helper.send(Server.requests.ask(tree_id, job_id, name))
  teacher.send(Server.advice.add(tree_id, name))
  _ = owner.send(Server.private_notes.save(tree_id, calls.Edit.of("", name)))
  _ = helper.send(Server.plans.of_tree(tree_id))
  Customer {
    people: [copy helper, copy teacher],
    staff: [owner],
    staff_only: ["/_calls/people/*", "/_calls/private_notes/*", "/_calls/samples/*"],
    refused: [
      (leaver, refused_to_visitors),
      (helper, refused_to_helpers),
      (teacher, "{refused_to_helpers} /_calls/advice/add"),
    ],
  }
}
