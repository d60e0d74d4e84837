import calls { Seen }
import test_tabs { css }
import server/scenarios { checkpoint, kill, start, wait }
import ./helpers { Garden, days_later, mail_to, on, planted, race }
import ./inbox
import ./journal
import ./main { play }
import ./people { invited }
import ./recording { Work }
import ./jobs

with scenarios

fn give(garden: Garden, tree_id: Str, job_id: Str, own: OwnSettings) {
  change = Edit.of(garden.plan(tree_id, job_id).own, own)
  _ = garden.owner.send(Server.own_settings.update(tree_id, job_id, change))
}

fn latest_entry(garden: Garden, tree_id: Str) -> journal.ListedEntry {
  garden.entries(tree_id).max_by(it => it.number) else never
}

// The job's date on the pine, and then on the maple.
fn dates(garden: Garden, job_id: Str) -> Text {
  "{garden.date(garden.pine, job_id)} {garden.date(garden.maple, job_id)}"
}

test "a tree's own frequency stands, and the rest follows the job" {
  play(() => {
    garden = planted()
    repotting = garden.repotting
    garden.want(repotting, :years(2))
    give(garden, garden.pine, repotting, OwnSettings { frequency: :years(4) })
    _ = garden.kenji.send(Server.recording.record(garden.warned_work(repotting)))
    _ = garden.kenji.send(Server.recording.record(garden.on_maple(garden.warned_work(repotting))))
    expect dates(garden, repotting) == "2031-02-01 2029-02-01"
    expect dates(garden, garden.pruning) == "2027-03-31 2027-03-31"

    garden.change_job(repotting, job => job.months = [3])
    garden.want(repotting, :years(3))
    expect dates(garden, repotting) == "2031-03-01 2030-03-01"
    give(garden, garden.pine, repotting, OwnSettings { frequency: :any_time })
    expect dates(garden, repotting) == "2027-03-31 2030-03-01"
    give(garden, garden.pine, repotting, OwnSettings {})
    expect dates(garden, repotting) == "2030-03-01 2030-03-01"
    garden.owner.send(Server.recording.cross_out(garden.maple, 1))
    expect dates(garden, repotting) == "2030-03-01 2027-03-01"
  })
}

test "a tree's own months and rest give its dates and warnings, and a rest keeps its length" {
  play(() => {
    var garden = planted()
    own = OwnSettings { months: [5, 6], rest_days: 60 }
    give(garden, garden.maple, garden.repotting, own)
    expect dates(garden, garden.repotting) == "2027-03-01 2027-05-01"
    expect garden.warnings(garden.pine, garden.pruning) == ["Repotting to 2028-02-01"]
    expect garden.warnings(garden.maple, garden.pruning).is_empty()

    garden = days_later(garden, 61)  // May 1
    expect garden.warnings(garden.maple, garden.repotting) == ["Pruning to 2028-03-01"]
    expect garden.warnings(garden.pine, garden.repotting).is_empty()
    _ = garden.kenji.send(
      Server.recording.record(garden.on_maple(garden.warned_work(garden.repotting, "2027-05-01")))
    )
    expect latest_entry(garden, garden.maple).rest_end == on("2027-06-30")
    give(garden, garden.maple, garden.repotting, OwnSettings { ..own, rest_days: 10 })
    expect garden.date(garden.maple, garden.feeding) == "2027-06-30"

    garden = days_later(garden, 59)
    feeding = garden.on_maple(garden.warned_work(garden.feeding, "2027-06-29"))
    expect garden.yui.send(Server.recording.record(feeding)) fails e and e.kind is :forbidden
  })
}

test "a tree's own rest decides whether a late entry needs approval" {
  play(() => {
    garden = planted()
    give(garden, garden.pine, garden.feeding, OwnSettings { rest_days: 7 })
    _ = garden.kenji.send(Server.recording.record(garden.warned_work(garden.pruning)))
    _ = garden.kenji.send(
      Server.recording.record(garden.on_maple(garden.warned_work(garden.pruning)))
    )
    late = garden.warned_work(garden.feeding, "2027-02-23")
    expect garden.yui.send(Server.recording.record(late)) fails e
      and e.message.contains("which would fall in the rest after this job")
    _ = garden.yui.send(Server.recording.record(garden.on_maple(late)))
    _ = garden.yui.send(Server.recording.record(Work { ..late, day: on("2027-02-22") }))
    expect latest_entry(garden, each(garden.pine, garden.maple)).is_marked
  })
}

test "changing a tree's own settings leaves leave as it is, and sends no mail" {
  play(() => {
    garden = planted()
    _ = garden.kenji.send(Server.recording.record(garden.warned_work(garden.pruning)))
    garden.give_leave(garden.yui, garden.wiring)
    since = checkpoint()
    own = OwnSettings { months: [7], rest_days: 0, frequency: :years(5) }
    give(garden, garden.pine, garden.wiring, own)
    expect garden.yui.send(Server.inbox.contents()).open.map(it => it.request.stage) == [:approved]
    expect mail_to("yui", since).is_empty() and mail_to("owner", since).is_empty()

    _ = garden.yui.send(Server.recording.record(garden.warned_work(garden.wiring)))
    wired = latest_entry(garden, garden.pine)
    expect wired.standing is :approved and wired.rest_end == on("2027-03-01")
  })
}

test "only the owner gives a tree its own settings, or changes how often a job is wanted" {
  play(() => {
    garden = planted()
    other = each(garden.kenji, invited("Mori", :teacher).0)
    own = each(
      OwnSettings { months: [5] },
      OwnSettings { rest_days: 0 },
      OwnSettings { frequency: :any_time },
    )

    change = Edit.of(OwnSettings {}, own)
    expect other.send(Server.own_settings.update(garden.pine, garden.repotting, change)) fails e
      and e.kind is :forbidden
    job = garden.plan(garden.pine, garden.repotting).details
    yearly = Edit.of(job, JobDetails { ..job, frequency: :years(1) })
    expect other.send(Server.jobs.update(garden.repotting, yearly)) fails e and e.kind is :forbidden
  })
}

test "own settings are for a tree and a job that exist, and a stale screen can't undo them" {
  play(() => {
    garden = planted()
    give(garden, garden.pine, garden.repotting, OwnSettings { rest_days: 60 })
    (tree_id, job_id) = each(
      (garden.pine, garden.maple),
      (garden.repotting, garden.repotting),
      (garden.pine, garden.repotting),
    )

    change = Edit.of(OwnSettings {}, OwnSettings { months: [5] })
    expect garden.owner.send(Server.own_settings.update(tree_id, job_id, change)) fails _
    expect garden.plan(garden.pine, garden.repotting).own == OwnSettings { rest_days: 60 }
  })
}

test "a tree's own settings outlast every other change, and refused work still counts" {
  play(() => {
    garden = planted()
    (owner, pine, repotting) = (garden.owner, garden.pine, garden.repotting)
    give(garden, pine, repotting, OwnSettings { frequency: :years(4) })
    _ = garden.kenji.send(Server.recording.record(garden.warned_work(garden.pruning, "2027-02-20")))
    _ = garden.yui.send(Server.recording.report(garden.warned_work(repotting)))
    owner.send(Server.recording.answer_report(pine, 2, false))
    expect garden.date(pine, repotting) == "2031-02-01"

    garden.change_tree(pine, tree => tree.name = "Older Pine")
    garden.skip([repotting])
    garden.skip([])
    for is_aside in [true, false] {
      garden.set_retired(repotting, is_aside)
      garden.set_archived(pine, is_aside)
    }

    kill()
    start([])
    expect garden.date(pine, repotting) == "2031-02-01"
  })
}

test "work that's recorded as its tree's own rest changes gets one whole rest or the other" {
  play(() => {
    garden = planted()
    change = Edit.of(OwnSettings {}, OwnSettings { rest_days: 60 })
    lengthening = Server.own_settings.update(garden.pine, garden.repotting, change)
    repotting = Server.recording.record(garden.warned_work(garden.repotting))
    statuses = simulate(
      only: [],
      () => race(
        () => garden.owner.post_call(lengthening),
        () => garden.kenji.post_call(repotting),
      ),
    )
    expect statuses == [200, 200]
    expect [on("2027-03-31"), on("2027-04-30")].has(latest_entry(garden, garden.pine).rest_end)
    expect garden.plan(garden.pine, garden.repotting).details.rest_days == 60
  })
}

// ## Through the page

test "the owner sets and clears each of a tree's own settings separately" with test_tabs {
  play(() => {
    garden = planted()
    tab = garden.owner.open_tab("/trees/{garden.maple}")
    settings = css(".job-row:nth-child(2) .what small")
    tab.click("Own settings for Repotting")
    expect tab.texts(css(".own-choice small"))
      == ["The job: Feb–Mar", "The job: 30-day rest", "The job: Any time"]
    for label in ["Its own months", "May", "Jun", "Its own rest"] { tab.click(label) }
    tab.type("Days of rest afterward", "0")
    tab.click("Save settings")
    expect tab.texts(settings) == ["May–Jun (its own) · no rest (its own)", "Any time"]
    expect tab.texts(css(".when strong"))[0] == "May 1, 2027"
    expect tab.count(css(".job-row:nth-child(2) .suits:nth-child(3) + .suits")) == 1

    tab.click("Record Repotting")
    expect tab.texts(css(".consequences :is(li, p)"))
      == ["March is out of season for this job, which suits May–Jun."]
    tab.click("Cancel")

    tab.click("Own settings for Repotting")
    expect tab.texts(css(".own-choice small"))[0] == "The job: Feb–Mar"
    for label in ["Its own months", "Its own frequency"] { tab.click(label) }
    tab.type("How often", "years")
    tab.type("Years between", "4")
    tab.click("Save settings")
    expect tab.texts(settings) == ["Feb–Mar · no rest (its own)", "Every 4 years (its own)"]

    tab.click("Own settings for Repotting")
    tab.click("Its own rest")
    tab.type("How often", "any_time")
    tab.click("Save settings")
    expect tab.texts(settings) == ["Feb–Mar · 30-day rest", "Any time (its own)"]

    helpers_tab = garden.yui.open_tab("/trees/{garden.maple}")
    expect helpers_tab.texts(settings) == tab.texts(settings)
    expect not helpers_tab.is_visible("Own settings for Repotting")
  })
}

test "the form refuses own settings that are outside a job's limits" with test_tabs {
  play(() => {
    garden = planted()
    tab = garden.owner.open_tab("/trees/{garden.pine}")
    tab.click("Own settings for Repotting")
    for label in ["Its own months", "Its own rest", "Its own frequency"] { tab.click(label) }
    tab.type("Days of rest afterward", "1826")
    (unit, label, most) = each(("days", "Days between", 365), ("years", "Years between", 10))
    tab.type("How often", unit)
    tab.type(label, "{each(0, most + 1)}")
    tab.click("Save settings")
    expect tab.is_visible("Choose at least one month.")
    expect tab.is_visible("Enter from 0 to 1,825 days, which is five years.")
    expect tab.is_visible("Enter from 1 to {most} {unit}.")
    expect garden.plan(garden.pine, garden.repotting).own == OwnSettings {}
  })
}

test "a setting that's ticked but left blank isn't saved" with test_tabs {
  play(() => {
    garden = planted()
    tab = garden.owner.open_tab("/trees/{garden.pine}")
    tab.click("Own settings for Repotting")
    tab.click(each("Its own months", "Its own rest"))
    tab.click("Save settings")
    expect tab.is_visible("Save settings")
    expect garden.plan(garden.pine, garden.repotting).own == OwnSettings {}
  })
}

test "a field stays while it's emptied to be filled again" with test_tabs {
  play(() => {
    garden = planted()
    give(garden, garden.pine, garden.repotting, OwnSettings { months: [5], rest_days: 60 })
    tab = garden.owner.open_tab("/trees/{garden.pine}")
    tab.click("Own settings for Repotting")
    tab.click("May")
    tab.type("Days of rest afterward", "")
    expect tab.is_checked("Its own months") and tab.is_checked("Its own rest")
    tab.click("Jun")
    tab.click("Save settings")
    expect garden.plan(garden.pine, garden.repotting).own.rest_days == 60
    tab.type("Days of rest afterward", "10")
    tab.click("Its own frequency")
    tab.click("Save settings")
    expect garden.plan(garden.pine, garden.repotting).own
      == OwnSettings { months: [6], rest_days: 10, frequency: :any_time }
  })
}

test "Jobs names the unarchived trees that have their own settings" with test_tabs {
  play(() => {
    garden = planted()
    give(garden, garden.pine, garden.repotting, OwnSettings { frequency: :years(4) })
    give(garden, garden.maple, garden.repotting, OwnSettings { rest_days: 30 })
    give(garden, garden.maple, garden.wiring, OwnSettings { months: [7] })
    tab = garden.yui.open_tab("/jobs")
    named = css(".job-card:has(.own-trees) :is(h2, .own-trees)")
    expect tab.texts(named)
      == ["Repotting", "Own settings on Old Pine, Momiji", "Wiring", "Own settings on Momiji"]

    give(garden, garden.pine, garden.repotting, OwnSettings {})
    garden.set_archived(garden.maple, true)
    tab.reload()
    expect tab.texts(named).is_empty()
  })
}

test "the garden and the schedule give a tree's own dates" with test_tabs {
  play(() => {
    garden = planted()
    for job_id in [garden.pruning, garden.wiring, garden.feeding] {
      garden.set_retired(job_id, true)
    }

    give(garden, garden.pine, garden.repotting, OwnSettings { frequency: :years(4) })
    give(garden, garden.maple, garden.repotting, OwnSettings { months: [5, 6] })
    _ = garden.kenji.send(
      Server.recording.record(garden.warned_work(garden.repotting, "2027-02-20"))
    )
    tab = garden.yui.open_tab("/")
    expect tab.texts(css(".next-jobs .end")) == ["Feb 1, 2031", "May 1"]
    tab.click("Schedule")
    expect tab.texts(css("tbody td")).chunks(6).map(cells => cells.join("|")) == [
      "Momiji|Repotting|May 1, 2027|Jun 30, 2027|Not yet|",
      "Old Pine|Repotting|Feb 1, 2031|Mar 31, 2031|Feb 20, 2027|",
    ]
  })
}
