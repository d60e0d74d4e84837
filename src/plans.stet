// What each tree's screen shows: its rest, the earliest date for each job, and the warnings.
import time { Date }
import server/backend { Now, User }
import ./access
import ./dues
import ./jobs { JobDetails }
import ./journal { ListedEntry }
import ./own_settings { OwnSettings }
import ./planning
import ./promises
import ./rests
import ./state { State, Tree }
import ./trees { ListedTree }

// Another job that would miss its season, with its earliest date before and after.
pub data Delay { key job_id: Text, job: Text, from: Date, to: Date }

// A job as it applies on a tree that needs it. `due` is the first day from today that it's due.
pub data NeededJob { id: Text, details: JobDetails, due: Date }

pub data JobPlan {
  key id: Text,
  details: JobDetails,  // with the tree's own settings in place of the job's
  own: OwnSettings,
  earliest: Date,
  due: Date,              // today, unless it isn't due yet
  waits_until_due: Bool,  // whether `earliest` would otherwise be sooner
  season_end: Date?,      // of the season that `earliest` is in, unless that lasts all year
  last_done: Date?,
  delays: List<Delay>,  // if it were done today
}

// `rest` is the entry whose rest ends last, if the tree is resting.
pub data TreePlan { tree: ListedTree, today: Date, rest: ListedEntry?, jobs: List<JobPlan> }

pub data GardenPlan { today: Date, trees: List<TreePlan> }

export query of_tree(user: User, db: State, now: Now, id: Text) -> TreePlan {
  claim succeeds == db.trees.has(id)
  claim if succeeds { promises.is_tree_plan(db, id, planning.today(now), result) }

  plan_tree(db, user, id, access.tree(db, id), planning.today(now))
}

export query of_garden(user: User, db: State, now: Now) -> GardenPlan {
  claim succeeds and result.today == planning.today(now)
  claim succeeds and every id: Text {
    db.trees.has(id) == result.trees.any(plan => plan.tree.id == id)
  }

  claim succeeds
    and every plan in result.trees { promises.is_tree_plan(db, plan.tree.id, result.today, plan) }

  today = planning.today(now)
  tree_plans = access.trees(db, user).map((id, tree) => plan_tree(db, user, id, tree, today))
  prove every plan in tree_plans { promises.is_tree_plan(db, plan.tree.id, today, plan) }
  GardenPlan { today, trees: tree_plans }
}

fn plan_tree(db: State, user: User, id: Str, tree: Tree, today: Date) -> TreePlan {
  proved require db.trees.row(id) == tree
  claim result.tree.id == id and promises.is_tree_plan(db, id, today, result)

  (needed, ready) = (needed_jobs(db, id, tree, today), rests.ready_on(db, id, today))
  entries = journal.of(db, user, id).filter(entry => entry.crossed_out_by is none)
  job_plans = needed.map(job => plan_job(db, id, needed, job, today, ready))
  prove every i in 0..needed.size { job_plans[i].id == needed[i].id }
  prove every job in needed { job_plans.any(plan => plan.id == job.id) }
  prove every plan in job_plans { promises.is_job_plan(db, id, today, plan) }
  TreePlan {
    tree: trees.listed(id, tree),
    today,
    rest: entries.first_where(entry => entry.rest_end == ready and ready > today),
    jobs: job_plans,
  }
}

fn plan_job(
  db: State,
  tree_id: Str,
  needed: [NeededJob],
  job: NeededJob,
  today: Date,
  ready: Date,
) -> JobPlan {
  proved require promises.are_needed(db, tree_id, today, needed)
    and promises.is_needed(db, tree_id, today, job)
  proved require every day: Date {
    (day >= ready) == (day >= today and rests.have_ended(db, tree_id, day))
  }

  claim result.id == job.id and promises.is_job_plan(db, tree_id, today, result)

  months = job.details.months
  earliest = planning.earliest(months, max(ready, job.due))
  rest_end = planning.rest_end(today, job.details.rest_days)
  delayed = delays(needed, job.id, ready, rest_end)
  proof promises.delays_are_warnings(db, tree_id, needed, job.id, today, ready, rest_end, delayed)
  prove promises.is_earliest(db, tree_id, job.id, today, earliest)
  prove promises.lists_just_the_lost_seasons(db, tree_id, job.id, today, today, delayed)
  JobPlan {
    id: job.id,
    details: job.details,
    own: access.own_settings(db, tree_id, job.id),
    earliest,
    due: job.due,
    waits_until_due: planning.earliest(months, ready) < earliest,
    season_end: planning.season_end(months, earliest),
    last_done: dues.last_done(db, tree_id, job.id),
    delays: delayed,
  }
}

pub fn needed_jobs(db: State, tree_id: Str, tree: Tree, today: Date) -> List<NeededJob> {
  proved require db.trees.row(tree_id) == tree
  claim promises.are_needed(db, tree_id, today, result)

  its_jobs = access.jobs_for_tree(db, tree)
  ids = its_jobs.keys()
  prove every id: Text { ids.has(id) == promises.needs(db, tree_id, id) }
  needed = ids.map(id => {
    details = own_settings.applied(db, tree_id, id, its_jobs[id].details)
    NeededJob { id, details, due: dues.due_on(db, tree_id, id, details, today) }
  })

  prove every i in 0..ids.size { needed[i].id == ids[i] }
  prove every id in ids { needed.any(job => job.id == id) }
  needed
}

// The other jobs that would miss their season if this one began a rest that ends on `rest_end`, on
// a tree that would otherwise be ready on `ready`.
pub fn delays(needed: [NeededJob], job_id: Str, ready: Date, rest_end: Date) -> List<Delay> {
  claim promises.are_delays(needed, job_id, ready, rest_end, result)

  needed.filter(other => other.id != job_id).filter_map(other => delay_of(other, ready, rest_end))
}

// The warning, if a rest until `rest_end` would cost this job its first season from `start` on.
fn delay_of(job: NeededJob, start: Date, rest_end: Date) -> Delay? {
  from = max(start, job.due)
  slip = try planning.slip(job.details.months, from, max(from, rest_end))
  Delay { job_id: job.id, job: job.details.name, from: slip.from, to: slip.to }
}

// The `delays` of doing this job today, leaving out the seasons that the person has agreed to lose.
// Those are a job's seasons before its date in `warned`, so its next is looked for from that date.
pub fn unwarned_delays(
  db: State,
  tree_id: Str,
  job_id: Str,
  today: Date,
  rest_end: Date,
  warned: Map<Text, Date>,
) -> List<Delay> {
  claim succeeds == db.trees.has(tree_id)
  claim if succeeds {
    result.is_empty()
      == promises.rest_keeps_unwarned_seasons(db, tree_id, job_id, today, rest_end, warned)
  }

  needed = needed_jobs(db, tree_id, access.tree(db, tree_id), today)
  ready = rests.ready_on(db, tree_id, today)
  var unwarned = List<Delay>()
  for at, other in needed {
    invariant unwarned.is_empty() == every job in needed[..at] {
      job.id == job_id
        or promises.keeps_season(
          db,
          tree_id,
          job.id,
          max(today, warned.get(job.id) else today),
          rest_end,
        )
    }

    if other.id == job_id { continue }
    from = max(today, warned.get(other.id) else today)

    // The rest costs nothing once it has ended, and a caller's date may be too late for any season
    // to follow it.
    delay = delay_of(other, max(ready, min(from, rest_end)), rest_end)
    prove if delay is some(found) {
      promises.is_earliest(db, tree_id, other.id, from, found.from)
    }

    prove (delay is none) == promises.keeps_season(db, tree_id, other.id, from, rest_end)
    if delay is some(found) { unwarned.push(found) }
  }

  unwarned
}
