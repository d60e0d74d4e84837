import test_tabs { css }
import server/scenarios
import ./account { signed_in }
import ./main { play }
import ./people { invited }

with scenarios

const repotting = JobDetails { name: "Repotting", months: [2, 3], rest_days: 30 }

test "a helper sees each job's months and rest" with test_tabs {
  play(() => {
    tab = invited("Kenji").0.open_tab("/jobs")
    expect tab.is_visible("No jobs yet")
    _ = signed_in("owner").send(Server.jobs.add(repotting))
    tab.reload()
    expect tab.texts(css(".job-card dd")) == ["Feb–Mar", "30 days", "Any time"]
    expect tab.count(css(".suits")) == 2
    expect tab.count(css(".suits:nth-child(2) + .suits")) == 1
  })
}

test "only the owner adds a job" {
  play(() => {
    owner = signed_in("owner")
    expect invited("Mori", :teacher).0.send(Server.jobs.add(repotting)) fails e
      and e.message == "Only the owner can add a job."
    _ = owner.send(Server.jobs.add(repotting))
  })
}

test "the owner adds a job, corrects it and retires it" with test_tabs {
  play(() => {
    tab = signed_in("owner").open_tab("/jobs")
    tab.click("Add a job")
    tab.type("Name", "Wiring")
    tab.type("Days of rest afterward", "14")
    tab.click("Save job")
    expect tab.is_visible("Choose at least one month.")
    for month in ["Dec", "Jan", "Nov"] { tab.click(month) }
    tab.click("Save job")
    expect tab.texts(css(".job-card dd")) == ["Nov–Jan", "14 days", "Any time"]

    tab.click("Edit Wiring")
    tab.click("Dec")
    tab.type("Days of rest afterward", "0")
    tab.click("Save job")
    expect tab.texts(css(".job-card dd")) == ["Jan, Nov", "None", "Any time"]

    tab.click("Edit Wiring")
    tab.click("Retire this job")
    expect tab.is_visible("Retired")
  })
}

test "the owner says how often a job is wanted, within the limits" with test_tabs {
  play(() => {
    owner = signed_in("owner")
    _ = owner.send(Server.jobs.add(repotting))
    (unit, label, most) = each(("days", "Days between", 365), ("years", "Years between", 10))
    tab = owner.open_tab("/jobs")
    tab.click("Edit Repotting")
    tab.type("How often", unit)
    tab.type(label, "{each(0, most + 1)}")
    tab.click("Save job")
    expect tab.is_visible("Enter from 1 to {most} {unit}.")
    tab.type(label, "{most}")
    tab.click("Save job")
    expect tab.texts(css(".job-card dd"))[2] == "Every {most} {unit}"

    tab.click("Edit Repotting")
    expect tab.value(label) == "{most}"
    tab.type("How often", "any_time")
    tab.click("Save job")
    expect tab.texts(css(".job-card dd"))[2] == "Any time"
  })
}

test "a helper is offered no way to change a job, and is refused if they try" with test_tabs {
  play(() => {
    (kenji, id) = (invited("Kenji").0, signed_in("owner").send(Server.jobs.add(repotting)))
    expect kenji.open_tab("/jobs").count(css("main button")) == 0
    change = Edit.of(repotting, JobDetails { ..repotting, rest_days: 0 })
    expect kenji.send(Server.jobs.update(id, change)) fails e and e.kind is :forbidden
    expect kenji.send(Server.jobs.set_retired(id, true, change)) fails e and e.kind is :forbidden
  })
}

test "an edit from a screen that's out of date doesn't undo a newer one" {
  play(() => {
    owner = signed_in("owner")
    id = owner.send(Server.jobs.add(repotting))
    _ = owner.send(Server.jobs.update(id, Edit.of(repotting, JobDetails {
      ..repotting,
      rest_days: 45,
    })))

    late = Edit.of(repotting, JobDetails { ..repotting, months: [4] })
    expect owner.send(Server.jobs.update(id, late)) fails _
    expect owner.send(Server.jobs.list())[0].details.rest_days == 45
  })
}
