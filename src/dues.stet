// Finds when a tree last had a job, and so when that job is due on it again.
import time { Date }
import ./planning
import ./promises
import ./state { JobDetails, State }

const end_of_time = Date { year: 9999, month: 12, day: 31 }

// The day of the job's latest entry on this tree that isn't crossed out, of those dated `through`
// or earlier.
pub fn last_done(db: State, tree_id: Str, job_id: Str, through: Date = end_of_time) -> Date? {
  claim promises.is_last_done(db, tree_id, job_id, through, result)

  keys = db.entries.all_with_key(it => it.done, (tree_id, job_id)).keys()
  prove every number: Int {
    keys.has((tree_id, number)) == (promises.done_on(db, tree_id, job_id, number) is not none)
  }

  prove every key in keys { key.0 == tree_id }
  days = keys.map(key => db.entries.get(key)?.day else panic("the walk has just found it"))
  prove every i in 0..keys.size { promises.done_on(db, tree_id, job_id, keys[i].1) == days[i] }
  prove every number: Int {
    if promises.done_on(db, tree_id, job_id, number) is some(day) { days.has(day) }
  }

  days.filter(day => day <= through).max()
}

// The first day from today on which the job is due on this tree.
pub fn due_on(db: State, tree_id: Str, job_id: Str, job: JobDetails, today: Date) -> Date {
  proved require promises.job_on(db, tree_id, job_id) == job
  claim every day: Date {
    (day >= result) == (day >= today and promises.is_due(db, tree_id, job_id, day))
  }

  if job.frequency is :any_time { return today }  // so that its entries needn't be read
  last = last_done(db, tree_id, job_id) else return today
  max(today, planning.due_day(job.months, job.frequency, last) else today)
}

// Work on some day would come before the job is `due`, since it was last done on `last_done`.
pub data TooSoon { last_done: Date, due: Date }

// Entries that are dated after `day` don't count, so that an old notebook can be copied in.
pub fn too_soon(db: State, tree_id: Str, job_id: Str, job: JobDetails, day: Date) -> TooSoon? {
  proved require promises.job_on(db, tree_id, job_id) == job
  claim promises.is_too_soon_warning(db, tree_id, job_id, day, result)

  if job.frequency is :any_time { return none }
  last = try last_done(db, tree_id, job_id, through: day)
  due = try planning.due_day(job.months, job.frequency, last)
  if day < due { TooSoon { last_done: last, due } } else { none }
}
