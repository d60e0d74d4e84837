// What a piece of work would mean for a tree, for someone who is about to record it.
import time { Date }
import server/backend { Now, User }
import ./access
import ./jobs
import ./journal { ListedEntry }
import ./planning
import ./plans { Delay }
import ./rests
import ./state { State }

pub data Outlook {
  day: Date,
  ready_on: Date,              // once this rest and every other has ended
  clashes: List<ListedEntry>,  // If there are any, the work needs approval.
  delays: List<Delay>,
}

// A day that hasn't come is taken for today, since nothing can be recorded for it.
export query of_work(
  user: User,
  db: State,
  now: Now,
  tree_id: Text,
  job_id: Text,
  day: Date,
) -> Outlook {
  today = planning.today(now)
  (tree, job, work_day) = (access.tree(db, tree_id), access.job(db, job_id), min(day, today))
  (ready, rest_end) =
    (rests.ready_on(db, tree_id, today), planning.rest_end(work_day, job.details.rest_days))
  Outlook {
    day: work_day,
    ready_on: max(ready, rest_end),
    clashes: journal.numbered(db, tree_id, rests.clashes(db, tree_id, work_day, rest_end)),
    delays: plans.delays(
      plans.needed_jobs(db, user, tree),
      jobs.listed(job_id, job),
      work_day,
      ready,
    ),
  }
}
