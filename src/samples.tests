import test_tabs { css }
import server/scenarios { wait }
import ./account { signed_in }
import ./helpers { on }
import ./main { play }
import ./people { invited }
import ./plans

with scenarios

test "the owner starts from the usual jobs and the sample trees" with test_tabs {
  play(() => {
    tab = signed_in("owner").open_tab("/jobs")
    tab.click("Start with the usual jobs")
    expect tab.texts(css(".job-card :is(h2, .facts > :last-child dd)"))
        .chunks(2)
        .map(it => it.join(": "))
      == [
        "Repotting: Every 3 years",
        "Hard pruning: Every year",
        "Wiring: Every year",
        "Pinching: Any time",
        "Candle cutting: Every year",
        "Leaf thinning: Every year",
        "Feeding: Every 21 days",
      ]
    tab.click("Garden")
    tab.click("Add the sample trees")
    expect tab.count(css(".tree-card")) == 6
  })
}

test "in any month, the samples have some trees resting and some not" {
  play(() => {
    wait(730h * each(0..12))
    owner = signed_in("owner")
    owner.send(Server.samples.add_sample_trees())
    resting_count = owner.send(Server.plans.of_garden()).trees.count(plan => plan.rest is not none)
    expect 1 <= resting_count <= 2
  })
}

test "no sample tree is warned about a job that it has had this winter" {
  play(() => {
    owner = signed_in("owner")
    owner.send(Server.samples.add_sample_trees())
    for plan in owner.send(Server.plans.of_garden()).trees {
      had = plan.jobs.filter(job => job.last_done is some(day) and day >= on("2026-11-01"))
      expect not had.is_empty()
      for job in plan.jobs {
        expect not job.delays.any(delay => had.any(it => it.id == delay.job_id))
      }
    }
  })
}

test "only the owner adds the samples, and only to an empty garden" {
  play(() => {
    (owner, kenji) = (signed_in("owner"), invited("Kenji").0)
    adding = each(Server.samples.add_usual_jobs(), Server.samples.add_sample_trees())
    expect kenji.send(adding) fails e and e.kind is :forbidden
    owner.send(adding)
    expect owner.send(adding) fails e and e.message.starts_with("This garden already has")
  })
}
