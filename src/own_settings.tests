import calls { Seen }
import server/scenarios { checkpoint, kill, start, wait }
import ./helpers { Garden, mail_to, on, planted }
import ./inbox
import ./journal
import ./main { play }
import ./people { invited }
import ./recording { Work }
import ./requests { days_later }
import ./trees { TreeDetails }
import ./jobs
import ./plans

with scenarios

fn give(garden: Garden, tree_id: Str, job_id: Str, own: OwnSettings) {
  change = Edit.of(garden.plan(tree_id, job_id).own, own)
  _ = garden.owner.send(Server.own_settings.update(tree_id, job_id, change))
}

fn on_maple(garden: Garden, job_id: Str, day: Str = "2027-03-01") -> Work {
  Work { tree_id: garden.maple, job_id, day: on(day) }
}

fn latest_entry(garden: Garden, tree_id: Str) -> journal.ListedEntry {
  garden.owner.send(Server.journal.of_tree(tree_id)).entries.max_by(it => it.number) else never
}

// The job's date on the pine, and then on the maple.
fn dates(garden: Garden, job_id: Str) -> Text {
  "{garden.date(garden.pine, job_id)} {garden.date(garden.maple, job_id)}"
}

test "a tree's own frequency stands, and the rest follows the job" {
  play(() => {
    garden = planted()
    repotting = garden.repotting
    garden.want(repotting, :years(2))
    give(garden, garden.pine, repotting, OwnSettings { frequency: :years(4) })
    garden.kenji.send(Server.recording.record(garden.work(repotting)))
    garden.kenji.send(Server.recording.record(on_maple(garden, repotting)))
    expect dates(garden, repotting) == "2031-02-01 2029-02-01"
    expect dates(garden, garden.pruning) == "2027-03-31 2027-03-31"

    garden.change_job(repotting, job => job.months = [3])
    garden.want(repotting, :years(3))
    expect dates(garden, repotting) == "2031-03-01 2030-03-01"
    give(garden, garden.pine, repotting, OwnSettings { frequency: :any_time })
    expect dates(garden, repotting) == "2027-03-31 2030-03-01"
    give(garden, garden.pine, repotting, OwnSettings {})
    expect dates(garden, repotting) == "2030-03-01 2030-03-01"
    garden.owner.send(Server.recording.cross_out(garden.maple, 1))
    expect dates(garden, repotting) == "2030-03-01 2027-03-01"
  })
}

test "a tree's own months and rest give its dates and warnings, and a rest keeps its length" {
  play(() => {
    var garden = planted()
    own = OwnSettings { months: [5, 6], rest_days: 60 }
    give(garden, garden.maple, garden.repotting, own)
    expect dates(garden, garden.repotting) == "2027-03-01 2027-05-01"
    expect garden.warnings(garden.pine, garden.pruning) == ["Repotting to 2028-02-01"]
    expect garden.warnings(garden.maple, garden.pruning).is_empty()

    garden = days_later(garden, 61)  // May 1
    expect garden.warnings(garden.maple, garden.repotting) == ["Pruning to 2028-03-01"]
    expect garden.warnings(garden.pine, garden.repotting).is_empty()
    garden.kenji.send(Server.recording.record(on_maple(garden, garden.repotting, "2027-05-01")))
    expect latest_entry(garden, garden.maple).ready_on == on("2027-06-30")
    give(garden, garden.maple, garden.repotting, OwnSettings { ..own, rest_days: 10 })
    expect garden.date(garden.maple, garden.feeding) == "2027-06-30"

    garden = days_later(garden, 59)
    feeding = on_maple(garden, garden.feeding, "2027-06-29")
    expect garden.yui.send(Server.recording.record(feeding)) fails e and e.kind is :forbidden
  })
}

test "a tree's own rest decides whether a late entry needs approval" {
  play(() => {
    garden = planted()
    give(garden, garden.pine, garden.feeding, OwnSettings { rest_days: 7 })
    garden.kenji.send(Server.recording.record(garden.work(garden.pruning)))
    garden.kenji.send(Server.recording.record(on_maple(garden, garden.pruning)))
    late = garden.work(garden.feeding, "2027-02-23")
    expect garden.yui.send(Server.recording.record(late)) fails e
      and e.message.contains("which would fall in the rest after this job")
    garden.yui.send(Server.recording.record(Work { ..late, tree_id: garden.maple }))
    garden.yui.send(Server.recording.record(Work { ..late, day: on("2027-02-22") }))
    expect latest_entry(garden, each(garden.pine, garden.maple)).is_marked
  })
}

test "changing a tree's own settings leaves leave as it is, and sends no mail" {
  play(() => {
    garden = planted()
    garden.kenji.send(Server.recording.record(garden.work(garden.pruning)))
    id = garden.yui.send(Server.requests.ask(garden.pine, garden.wiring, ""))
    garden.owner.send(Server.requests.approve(id, Seen.of([1]), ""))
    wait(20s)
    since = checkpoint()
    own = OwnSettings { months: [7], rest_days: 0, frequency: :years(5) }
    give(garden, garden.pine, garden.wiring, own)
    expect garden.yui.send(Server.inbox.contents()).open.map(it => it.request.stage) == [:approved]
    expect mail_to("yui", since).is_empty() and mail_to("owner", since).is_empty()

    garden.yui.send(Server.recording.record(garden.work(garden.wiring)))
    wired = latest_entry(garden, garden.pine)
    expect wired.standing is :approved and wired.ready_on == on("2027-03-01")
  })
}

test "only the owner gives a tree its own settings, or changes how often a job is wanted" {
  play(() => {
    garden = planted()
    other = each(garden.kenji, invited("Mori", :teacher).0)
    own = each(
      OwnSettings { months: [5] },
      OwnSettings { rest_days: 0 },
      OwnSettings { frequency: :any_time },
    )

    change = Edit.of(OwnSettings {}, own)
    expect other.send(Server.own_settings.update(garden.pine, garden.repotting, change)) fails e
      and e.kind is :forbidden
    job = garden.plan(garden.pine, garden.repotting).details
    yearly = Edit.of(job, JobDetails { ..job, frequency: :years(1) })
    expect other.send(Server.jobs.update(garden.repotting, yearly)) fails e and e.kind is :forbidden
  })
}

test "own settings are for a tree and a job that exist, and a stale screen can't undo them" {
  play(() => {
    garden = planted()
    give(garden, garden.pine, garden.repotting, OwnSettings { rest_days: 60 })
    (tree_id, job_id) = each(
      (garden.pine, garden.maple),
      (garden.repotting, garden.repotting),
      (garden.pine, garden.repotting),
    )

    change = Edit.of(OwnSettings {}, OwnSettings { months: [5] })
    expect garden.owner.send(Server.own_settings.update(tree_id, job_id, change)) fails _
    expect garden.plan(garden.pine, garden.repotting).own == OwnSettings { rest_days: 60 }
  })
}

test "a tree's own settings outlast every other change, and refused work still counts" {
  play(() => {
    garden = planted()
    (owner, pine, repotting) = (garden.owner, garden.pine, garden.repotting)
    give(garden, pine, repotting, OwnSettings { frequency: :years(4) })
    garden.kenji.send(Server.recording.record(garden.work(garden.pruning, "2027-02-20")))
    garden.yui.send(Server.recording.report(garden.work(repotting)))
    owner.send(Server.recording.answer_report(pine, 2, false))
    expect garden.date(pine, repotting) == "2031-02-01"

    first = owner.send(Server.plans.of_tree(pine)).tree.details
    renamed = TreeDetails { ..first, name: "Older Pine" }
    skipping = TreeDetails { ..renamed, skipped_jobs: [repotting] }
    for (from, to) in [(first, renamed), (renamed, skipping), (skipping, renamed)] {
      _ = owner.send(Server.trees.update(pine, Edit.of(from, to)))
    }

    for is_aside in [true, false] {
      owner.send(Server.jobs.set_retired(repotting, is_aside))
      owner.send(Server.trees.set_archived(pine, is_aside))
    }

    kill()
    start([])
    expect garden.date(pine, repotting) == "2031-02-01"
  })
}
