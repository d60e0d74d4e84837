// Finds when a tree last had a job, and so when that job is due on it again.
import time { Date }
import ./planning
import ./state { JobDetails, State }

const first_day = Date { year: 0, month: 1, day: 1 }
pub const last_day = Date { year: 9999, month: 12, day: 31 }

// The day of the job's latest entry on this tree that isn't crossed out, of those dated `through`
// or earlier.
pub fn last_done(db: State, tree_id: Str, job_id: Str, through: Date = last_day) -> Date? {
  done = db.entries
    .all_by(it => it.done)
    .from((tree_id, job_id, first_day))
    .through((tree_id, job_id, through))
  (try done.reversed().limit(1).values().first()).day
}

// The first day from today on which the job is due on this tree.
pub fn due_on(db: State, tree_id: Str, job_id: Str, job: JobDetails, today: Date) -> Date {
  last = last_done(db, tree_id, job_id) else return today
  max(today, planning.due_day(job.months, job.frequency, last) else today)
}

// Work on some day would come before the job is `due`, since it was last done on `last_done`.
pub data TooSoon { last_done: Date, due: Date }

// Entries that are dated after `day` don't count, so that an old notebook can be copied in.
pub fn too_soon(db: State, tree_id: Str, job_id: Str, job: JobDetails, day: Date) -> TooSoon? {
  last = try last_done(db, tree_id, job_id, through: day)
  due = try planning.due_day(job.months, job.frequency, last)
  if day < due { TooSoon { last_done: last, due } } else { none }
}
