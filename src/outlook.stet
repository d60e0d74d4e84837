// What a piece of work would mean for a tree, for someone who is about to record it.
import time { Date }
import server/backend { Now, User }
import ./access
import ./dues { TooSoon }
import ./journal { Clash }
import ./marks
import ./own_settings
import ./planning
import ./plans { Delay }
import ./promises
import ./requests
import ./rests
import ./state { State }

// What stands between this person and recording the work.
pub type Hurdle = no_rest | has_leave | own_approval | owners_approval

pub data Outlook {
  day: Date,
  ready_on: Date,  // once this rest and every other has ended
  clashes: List<Clash>,
  hurdle: Hurdle,
  will_be_marked: Bool,
  delays: List<Delay>,
  too_soon: TooSoon?,  // This is only a warning, and no hurdle.
}

// A day that hasn't come is taken for today, since nothing can be recorded for it.
export query of_work(
  user: User,
  db: State,
  now: Now,
  tree_id: Text,
  job_id: Text,
  day: Date,
) -> Outlook {
  claim if db.trees.has(tree_id) and db.jobs.has(job_id) { succeeds }
  claim if succeeds {
    promises.is_outlook(
      db,
      tree_id,
      job_id,
      min(day, planning.today(now)),
      planning.today(now),
      result,
    )
  }

  claim if succeeds {
    promises.hurdle(db, user.id, user.role, tree_id, job_id, result.day, planning.today(now))
      == result.hurdle
  }

  claim if succeeds {
    result.will_be_marked
      == promises.gets_mark(db, user.role, tree_id, job_id, result.day, planning.today(now))
  }

  today = planning.today(now)
  (tree, work_day) = (access.tree(db, tree_id), min(day, today))
  job = own_settings.applied(db, tree_id, job_id, access.job(db, job_id).details)
  (ready, rest_end) =
    (rests.ready_on(db, tree_id, today), planning.rest_end(work_day, job.rest_days))
  clashes = rests.clashes(db, tree_id, work_day, rest_end)
  has_leave =
    requests.find_leave(db, user.id, tree_id, job_id, work_day, rest_end, today) is not none
  needed = plans.needed_jobs(db, tree_id, tree, today)
  delays = plans.delays(needed, job_id, ready, rest_end)
  proof promises.delays_are_warnings(db, tree_id, needed, job_id, today, ready, rest_end, delays)
  prove every number in clashes { rests.runs_into(db, tree_id, number, work_day, rest_end) }
  Outlook {
    day: work_day,
    ready_on: max(ready, rest_end),
    clashes: journal.numbered(db, tree_id, clashes),
    hurdle: hurdle(not clashes.is_empty(), has_leave, access.may_approve(user)),
    will_be_marked: clashes.is_empty() and marks.applies(db, user.role, tree_id, today),
    delays,
    too_soon: dues.too_soon(db, tree_id, job_id, job, work_day),
  }
}

table hurdle(is_in_rest: Bool, has_leave: Bool, may_approve: Bool) -> Hurdle {
  false | _     | _     => :no_rest
  true  | true  | _     => :has_leave
  true  | false | true  => :own_approval
  true  | false | false => :owners_approval
}
