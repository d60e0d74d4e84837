import test_tabs { css }
import server/scenarios
import ./account { signed_in }
import ./main { play }
import ./people { invited }

with scenarios

const repotting = JobDetails { name: "Repotting", months: [2, 3], rest_days: 30 }

test "a helper sees each job's months and rest" with test_tabs {
  play(() => {
    tab = invited("Kenji").0.open_tab("/jobs")
    expect tab.is_visible("No jobs yet")
    _ = signed_in("owner").send(Server.jobs.add(repotting))
    tab.reload()
    expect tab.texts(css(".job-card dd")) == ["Feb–Mar", "30 days"]
  })
}

test "only the owner adds a job, and its name has to be new" {
  play(() => {
    owner = signed_in("owner")
    expect invited("Mori", :teacher).0.send(Server.jobs.add(repotting)) fails e
      and e.message == "Only the owner can add a job."
    _ = owner.send(Server.jobs.add(repotting))
    expect owner.send(Server.jobs.add(JobDetails { ..repotting, name: "REPOTTING " })) fails e
      and e.message == "There's already a job with that name."
  })
}
