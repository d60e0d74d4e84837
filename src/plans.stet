// What each tree's screen shows: its rest, the earliest date for each job, and the warnings.
import time { Date }
import server/backend { Now, User }
import ../share/seasons { Season }
import ./access
import ./jobs { JobDetails, ListedJob }
import ./journal { ListedEntry }
import ./planning
import ./rests
import ./state { State, Tree }
import ./trees { ListedTree }

// Another job that would miss its season, with its earliest date before and after.
pub data Delay { key job_id: Text, job: Text, from: Date, to: Date }

pub data JobPlan {
  key id: Text,
  details: JobDetails,
  earliest: Date,
  season_end: Date?,  // of the season that `earliest` is in, unless that lasts all year
  last_done: Date?,
  delays: List<Delay>,  // if it were done today
}

// `rest` is the entry whose rest ends last, if the tree is resting.
pub data TreePlan { tree: ListedTree, today: Date, rest: ListedEntry?, jobs: List<JobPlan> }

pub data GardenPlan { today: Date, trees: List<TreePlan> }

export query of_tree(user: User, db: State, now: Now, id: Text) -> TreePlan {
  plan_tree(db, user, id, access.tree(db, id), planning.today(now))
}

export query of_garden(user: User, db: State, now: Now) -> GardenPlan {
  today = planning.today(now)
  GardenPlan {
    today,
    trees: access.trees(db, user).map((id, tree) => plan_tree(db, user, id, tree, today)),
  }
}

fn plan_tree(db: State, user: User, id: Str, tree: Tree, today: Date) -> TreePlan {
  // A suggested date is in one of its job's months, and is neither in the past nor in a rest.
  claim every job in result.jobs {
    job.details.months.has(job.earliest.month)
      and job.earliest >= today
      and rests.have_ended(db, id, job.earliest)
  }

  // No earlier day would do.
  claim every job in result.jobs {
    every day: Date {
      if today <= day < job.earliest and job.details.months.has(day.month) {
        not rests.have_ended(db, id, day)
      }
    }
  }

  // Nobody loses a season unwarned. Unless a job warns of another, that one is still in season on
  // every day from its earliest date until the rest from today's work has ended.
  claim every job in result.jobs {
    every other in result.jobs {
      other.id == job.id
        or job.delays.any(delay => delay.job_id == other.id)
        or stays_open(
          other.details.months,
          other.earliest,
          planning.rest_end(today, job.details.rest_days),
        )
    }
  }

  // No warning is a false alarm.
  claim every job in result.jobs {
    every delay in job.delays {
      any other in result.jobs {
        other.id == delay.job_id
          and not stays_open(
            other.details.months,
            other.earliest,
            planning.rest_end(today, job.details.rest_days),
          )
      }
    }
  }

  (needed, ready) = (needed_jobs(db, user, tree), rests.ready_on(db, id, today))
  entries = journal.of(db, user, id).filter(entry => entry.crossed_out_by is none)
  TreePlan {
    tree: trees.listed(id, tree),
    today,
    rest: entries.first_where(entry => entry.ready_on == ready and ready > today),
    jobs: needed.map(job => JobPlan {
      id: job.id,
      details: job.details,
      earliest: planning.earliest(job.details.months, ready),
      season_end: planning.season_end(
        job.details.months,
        planning.earliest(job.details.months, ready),
      ),
      last_done: entries.first_where(entry => entry.job_id == job.id)?.day,
      delays: delays(needed, job, today, ready),
    }),
  }
}

pub fn needed_jobs(db: State, user: User, tree: Tree) -> List<ListedJob> {
  jobs.every_job(db, user).filter(job => {
    not (tree.is_archived or job.is_retired or tree.details.skipped_jobs.has(job.id))
  })
}

// The other jobs that would miss their season if `job` were done on `day`, on a tree that would
// otherwise be ready on `ready`.
pub fn delays(needed: [ListedJob], job: ListedJob, day: Date, ready: Date) -> List<Delay> {
  spec rested = planning.rest_end(day, job.details.rest_days)
  claim every other in needed {
    other.id == job.id
      or result.any(delay => delay.job_id == other.id)
      or stays_open(other.details.months, planning.earliest(other.details.months, ready), rested)
  }

  claim every delay in result {
    any other in needed {
      other.id == delay.job_id
        and not stays_open(
          other.details.months,
          planning.earliest(other.details.months, ready),
          rested,
        )
    }
  }

  later = max(ready, planning.rest_end(day, job.details.rest_days))
  needed.filter(other => other.id != job.id).filter_map(other => {
    slip = try planning.slip(other.details.months, ready, later)
    Delay { job_id: other.id, job: other.details.name, from: slip.from, to: slip.to }
  })
}

spec fn stays_open(season: Season, from: Date, through: Date) -> Bool {
  every day: Date {
    if from <= day <= through { season.has(day.month) }
  }
}
