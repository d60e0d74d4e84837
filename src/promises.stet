// What the dates, the warnings and the cards have to be, in terms of the saved rows. Only claims
// use this. It works out nothing with the code that they judge, except for `planning.rest_end`,
// which has its own claim.
import time { Date }
import ../share/frequencies { Frequency }
import ../share/seasons { Season }
import ./dues { TooSoon }
import ./inbox { OpenRequest, Report }
import ./journal { Clash }
import ./outlook { Hurdle, Outlook }
import ./planning
import ./plans { Delay, JobPlan, NeededJob, TreePlan }
import ./recording { Work }
import ./rests
import ./roles { Role }
import ./state { JobDetails, OwnSettings, Request, State }

// ## How often

// Whether the month that's `back` months before this one is in season.
pub spec fn suited(season: Season, month: time.Month, back: Int) -> Bool {
  season.has((month - 1 - back).floor_mod(12) + 1)
}

// The years after work in `month` count from `back` months before it. That's where its unbroken run
// begins, or is the month itself if that's out of season or the season lasts all year.
pub spec fn counts_from(season: Season, month: time.Month, back: Int) -> Bool {
  if not season.has(month) or every step in 0..12 { suited(season, month, step) } {
    return back == 0
  }

  not suited(season, month, back + 1) and every step in 0..=back { suited(season, month, step) }
}

// A job that was last done on `last` is due on `day`.
pub spec fn is_due_after(season: Season, frequency: Frequency, last: Date, day: Date) -> Bool {
  months_later = 12 * (day.year - last.year) + day.month - last.month
  match frequency {
    :any_time => true
    :days(count) => time.epoch_day(day) - time.epoch_day(last) >= count
    :years(count) => any back in 0..12 {
      counts_from(season, last.month, back) and months_later + back >= 12 * count
    }
  }
}

// ## A tree's plan

// A tree needs every job that isn't retired or skipped, unless it's archived.
pub spec fn needs(db: State, tree_id: Str, job_id: Str) -> Bool {
  db.trees.row(tree_id) is some(tree)
    and db.jobs.row(job_id) is some(job)
    and not tree.is_archived
    and not job.is_retired
    and not tree.details.skipped_jobs.has(job_id)
}

pub spec fn own(db: State, tree_id: Str, job_id: Str) -> OwnSettings {
  db.own_settings.row((tree_id, job_id))?.own else OwnSettings {}
}

// A job on a tree has each setting that's the tree's own, and is otherwise as the owner defined it.
pub spec fn job_on(db: State, tree_id: Str, job_id: Str) -> JobDetails? {
  job = (try db.jobs.row(job_id)).details
  its = own(db, tree_id, job_id)
  JobDetails {
    ..job,
    months: its.months else job.months,
    rest_days: its.rest_days else job.rest_days,
    frequency: its.frequency else job.frequency,
  }
}

// The day of this entry, if it's for this job and isn't crossed out, whether or not it's approved.
pub spec fn done_on(db: State, tree_id: Str, job_id: Str, number: Int) -> Date? {
  entry = try db.entries.row((tree_id, number))
  if entry.job_id == job_id and entry.crossed_out_by is none { entry.day } else { none }
}

// `last` is the latest day up to `through` on which the tree had this job, or none if there's none.
pub spec fn is_last_done(db: State, tree_id: Str, job_id: Str, through: Date, last: Date?) -> Bool {
  (if last is some(day) {
    day <= through and any number: Int { done_on(db, tree_id, job_id, number) == day }
  })
    and every number: Int {
      if done_on(db, tree_id, job_id, number) is some(day) and day <= through {
        last is some(latest) and day <= latest
      }
    }
}

const end_of_time = Date { year: 9999, month: 12, day: 31 }

// The job is due on this tree on `day`, going by its latest-dated entry and today's settings.
pub spec fn is_due(db: State, tree_id: Str, job_id: Str, day: Date) -> Bool {
  opaque

  every last: Date {
    if is_last_done(db, tree_id, job_id, end_of_time, last)
        and job_on(db, tree_id, job_id) is some(job) {
      is_due_after(job.months, job.frequency, last, day)
    }
  }
}

// `date` is due, in the tree's months for the job and after every rest. No earlier day from `from`
// on is all three.
pub spec fn is_earliest(db: State, tree_id: Str, job_id: Str, from: Date, date: Date) -> Bool {
  job_on(db, tree_id, job_id) is some(job)
    and job.months.has(date.month)
    and date >= from
    and is_due(db, tree_id, job_id, date)
    and rests.have_ended(db, tree_id, date)
    and every day: Date {
      if from <= day < date and job.months.has(day.month) {
        not (is_due(db, tree_id, job_id, day) and rests.have_ended(db, tree_id, day))
      }
    }
}

pub spec fn stays_open(season: Season, from: Date, through: Date) -> Bool {
  every day: Date {
    if from <= day <= through { season.has(day.month) }
  }
}

// Counting from `from`, this job is in season on every day from its earliest date until `rest_end`.
pub spec fn keeps_season(db: State, tree_id: Str, job_id: Str, from: Date, rest_end: Date) -> Bool {
  job_on(db, tree_id, job_id) is some(job) and every date: Date {
    if is_earliest(db, tree_id, job_id, from, date) { stays_open(job.months, date, rest_end) }
  }
}

// Nobody loses a season unwarned. If this job began a rest until `rest_end`, every other would keep
// its season or be named in a warning.
pub spec fn misses_no_warning(
  db: State,
  tree_id: Str,
  job_id: Str,
  today: Date,
  rest_end: Date,
  delays: [Delay],
) -> Bool {
  every other_id: Text {
    if other_id != job_id and needs(db, tree_id, other_id) {
      delays.any(delay => delay.job_id == other_id)
        or keeps_season(db, tree_id, other_id, today, rest_end)
    }
  }
}

// A warning names another job that the tree needs, whose season would close before `rest_end`. It
// gives that job's earliest date as things stand, and its earliest date after the new rest.
pub spec fn is_true_warning(
  db: State,
  tree_id: Str,
  job_id: Str,
  today: Date,
  rest_end: Date,
  delay: Delay,
) -> Bool {
  delay.job_id != job_id
    and needs(db, tree_id, delay.job_id)
    and job_on(db, tree_id, delay.job_id) is some(other)
    and delay.job == other.name
    and is_earliest(db, tree_id, delay.job_id, today, delay.from)
    and not stays_open(other.months, delay.from, rest_end)
    and is_earliest(db, tree_id, delay.job_id, rest_end, delay.to)
}

// `delays` has a true warning of each season that doing this job on `day` would cost, as things
// stand today, and no other.
pub spec fn lists_just_the_lost_seasons(
  db: State,
  tree_id: Str,
  job_id: Str,
  day: Date,
  today: Date,
  delays: [Delay],
) -> Bool {
  job = job_on(db, tree_id, job_id) else return false
  rest_end = planning.rest_end(day, job.rest_days)
  misses_no_warning(db, tree_id, job_id, today, rest_end, delays)
    and every delay in delays { is_true_warning(db, tree_id, job_id, today, rest_end, delay) }
}

// A job is listed as it applies on this tree, with when it was last done, its earliest date and its
// warnings.
pub spec fn is_job_plan(db: State, tree_id: Str, today: Date, plan: JobPlan) -> Bool {
  needs(db, tree_id, plan.id)
    and job_on(db, tree_id, plan.id) == plan.details
    and own(db, tree_id, plan.id) == plan.own
    and is_last_done(db, tree_id, plan.id, end_of_time, plan.last_done)
    and is_earliest(db, tree_id, plan.id, today, plan.earliest)
    and lists_just_the_lost_seasons(db, tree_id, plan.id, today, today, plan.delays)
}

// A tree's plan has every job that it needs, and no other.
pub spec fn is_tree_plan(db: State, tree_id: Str, today: Date, plan: TreePlan) -> Bool {
  opaque

  plan.tree.id == tree_id
    and plan.today == today
    and (every job in plan.jobs { is_job_plan(db, tree_id, today, job) })
    and every job_id: Text {
      if needs(db, tree_id, job_id) { plan.jobs.any(job => job.id == job_id) }
    }
}

// ## Before work is recorded

// Leave is good while the tree is resting, only in rests that it covers, and only until another
// has begun. Its job has to be one that can be recorded, or the helper would be told to go ahead
// with work that the journal then refuses.
pub spec fn is_good_leave(db: State, request: Request, today: Date) -> Bool {
  opaque

  request.status is :approved(from, covers)
    and needs(db, request.tree_id, request.job_id)
    and today < request.lapses_on
    and rests.runs_into_any(db, request.tree_id, today, today)
    and every number: Int {
      if rests.runs_into(db, request.tree_id, number, today, today)
          or rests.is_new(db, request.tree_id, number, request.last_entry, from) {
        covers.has(number)
      }
    }
}

// The request is this person's leave for this work. It's good today, and covers every rest that the
// work runs into.
pub spec fn is_leave(
  db: State,
  id: Str,
  user_id: Str,
  tree_id: Str,
  job_id: Str,
  day: Date,
  rest_end: Date,
  today: Date,
) -> Bool {
  db.requests.row(id) is some(request)
    and (request.asker_id == user_id and request.tree_id == tree_id and request.job_id == job_id)
    and is_good_leave(db, request, today)
    and request.status is :approved(from, covers)
    and from <= day
    and every number: Int {
      if rests.runs_into(db, tree_id, number, day, rest_end) { covers.has(number) }
    }
}

// An entry is shown with the job and the dates that were saved.
pub spec fn is_as_saved(db: State, tree_id: Str, shown: Clash) -> Bool {
  db.entries.row((tree_id, shown.number)) is some(saved)
    and (shown.day == saved.day and shown.rest_end == saved.rest_end)
    and db.jobs.row(saved.job_id)?.details.name == shown.job
}

// There's a warning just when `day` is before the job is due, going by entries dated up to then.
pub spec fn is_too_soon_warning(
  db: State,
  tree_id: Str,
  job_id: Str,
  day: Date,
  warning: TooSoon?,
) -> Bool {
  opaque

  job = job_on(db, tree_id, job_id) else return false
  match warning {
    some(found) => is_last_done(db, tree_id, job_id, day, found.last_done)
      and day < found.due
      and every date: Date {
        (date >= found.due) == is_due_after(job.months, job.frequency, found.last_done, date)
      }
    none => every last: Date {
      if is_last_done(db, tree_id, job_id, day, last) {
        is_due_after(job.months, job.frequency, last, day)
      }
    }
  }
}

// What someone is told about doing a job on `day`: each rest that it runs into, each warning, and
// when the tree would be ready.
pub spec fn is_outlook(
  db: State,
  tree_id: Str,
  job_id: Str,
  day: Date,
  today: Date,
  outlook: Outlook,
) -> Bool {
  job = job_on(db, tree_id, job_id) else return false
  rest_end = planning.rest_end(day, job.rest_days)
  outlook.day == day
    and lists_just_the_lost_seasons(db, tree_id, job_id, day, today, outlook.delays)
    and is_too_soon_warning(db, tree_id, job_id, day, outlook.too_soon)
    and (every number: Int {
      outlook.clashes.any(shown => shown.number == number)
        == rests.runs_into(db, tree_id, number, day, rest_end)
    })
    and (every shown in outlook.clashes { is_as_saved(db, tree_id, shown) })
    and every date: Date {
      (date >= outlook.ready_on)
        == (date >= today and date >= rest_end and rests.have_ended(db, tree_id, date))
    }
}

// What stands in this person's way.
pub spec fn hurdle(
  db: State,
  user_id: Str,
  rank: Int,
  tree_id: Str,
  job_id: Str,
  day: Date,
  today: Date,
) -> Hurdle? {
  opaque

  rest_end = planning.rest_end(day, (try job_on(db, tree_id, job_id)).rest_days)
  if not rests.runs_into_any(db, tree_id, day, rest_end) { return :no_rest }
  has_leave = any id: Text {
    is_leave(db, id, user_id, tree_id, job_id, day, rest_end, today)
  }

  if has_leave { return :has_leave }
  if rank >= Role.owner.rank() { :own_approval } else { :owners_approval }
}

// Work is marked if it isn't the owner's, its day needs no approval, and the tree is resting today.
pub spec fn gets_mark(
  db: State,
  rank: Int,
  tree_id: Str,
  job_id: Str,
  day: Date,
  today: Date,
) -> Bool {
  rank < Role.owner.rank()
    and job_on(db, tree_id, job_id) is some(job)
    and not rests.runs_into_any(db, tree_id, day, planning.rest_end(day, job.rest_days))
    and not rests.have_ended(db, tree_id, today)
}

// ## Recording work

// The tree needs this job, and the day could be right. Only a day that was chosen can be past.
pub spec fn is_possible(db: State, work: Work, today: Date) -> Bool {
  needs(db, work.tree_id, work.job_id)
    and work.day.year >= 1900
    and work.day <= today
    and (work.is_day_chosen or work.day == today)
}

// A rest until `rest_end` costs no other job a season, except those before the date that the person
// was warned of for that job.
pub spec fn rest_keeps_unwarned_seasons(
  db: State,
  tree_id: Str,
  job_id: Str,
  today: Date,
  rest_end: Date,
  warned: Map<Text, Date>,
) -> Bool {
  opaque

  every other_id: Text {
    if other_id != job_id and needs(db, tree_id, other_id) {
      keeps_season(db, tree_id, other_id, max(today, warned.get(other_id) else today), rest_end)
    }
  }
}

// The same of the rest that this work would begin, if it's today's. Earlier work isn't held to it.
pub spec fn work_keeps_unwarned_seasons(db: State, work: Work, today: Date) -> Bool {
  opaque

  if work.day == today and job_on(db, work.tree_id, work.job_id) is some(job) {
    rest_keeps_unwarned_seasons(
      db,
      work.tree_id,
      work.job_id,
      today,
      planning.rest_end(today, job.rest_days),
      work.warned,
    )
  } else {
    true
  }
}

// The tree's next entry has this number, and is the work as it was sent.
pub spec fn is_saved(before: State, after: State, work: Work, number: Int) -> Bool {
  number == before.entries.count_in(:under(work.tree_id)) + 1
    and after.entries.row((work.tree_id, number)) is some(saved)
    and (saved.job_id == work.job_id and saved.day == work.day and saved.note == work.note)
}

// ## Before the owner answers

// A request's card names its own tree and job, and says what doing that job today would mean. It
// reads "Approved" just when the leave is good.
pub spec fn is_request_card(db: State, today: Date, card: OpenRequest) -> Bool {
  db.requests.row(card.request.id) is some(saved)
    and card.request.tree_id == saved.tree_id
    and db.trees.row(saved.tree_id)?.details.name == card.request.tree
    and db.jobs.row(saved.job_id)?.details.name == card.request.job
    and (card.request.stage is :approved) == is_good_leave(db, saved, today)
    and is_outlook(db, saved.tree_id, saved.job_id, today, today, card.outlook)
}

// A report's card shows just the entries that were recorded before it and that it runs into.
pub spec fn is_report_card(db: State, card: Report) -> Bool {
  db.entries.row((card.tree_id, card.entry.number)) is some(saved)
    and (card.entry.day == saved.day and card.entry.rest_end == saved.rest_end)
    and db.jobs.row(saved.job_id)?.details.name == card.entry.job
    and (every shown in card.clashes { is_as_saved(db, card.tree_id, shown) })
    and every number: Int {
      card.clashes.any(shown => shown.number == number)
        == (number < card.entry.number
          and rests.runs_into(db, card.tree_id, number, card.entry.day, card.entry.rest_end))
    }
}

// ## When leave stops being good

// A rest that the leave doesn't cover is running, or has begun since it was given.
pub spec fn is_overtaken(db: State, request: Request, today: Date) -> Bool {
  request.status is :approved(from, covers) and any number: Int {
    not covers.has(number)
      and (rests.runs_into(db, request.tree_id, number, today, today)
        or rests.is_new(db, request.tree_id, number, request.last_entry, from))
  }
}

// The leave was good before a change that added an entry to its tree, or put its job or tree aside.
// It isn't good afterward, though it's neither used nor withdrawn, and the tree is still resting.
pub spec fn is_leave_stopped(before: State, after: State, id: Str, today: Date) -> Bool {
  opaque

  before.requests.row(id) is some(leave)
    and after.requests.row(id) == leave
    and is_good_leave(before, leave, today)
    and (after.entries.count_in(:under(leave.tree_id))
        > before.entries.count_in(:under(leave.tree_id))
      or not needs(after, leave.tree_id, leave.job_id))
    and not is_good_leave(after, leave, today)
    and rests.runs_into_any(after, leave.tree_id, today, today)
}

pub spec fn unsent_count(db: State, user_id: Str) -> Int {
  db.unsent_mail.count_in(:under(user_id))
}

// ## From lists to the saved rows
// The code first finds the jobs that a tree needs, when each is due and the day that it's `ready`,
// and works from those.

pub spec fn is_needed(db: State, tree_id: Str, today: Date, job: NeededJob) -> Bool {
  needs(db, tree_id, job.id) and job_on(db, tree_id, job.id) == job.details and every day: Date {
    (day >= job.due) == (day >= today and is_due(db, tree_id, job.id, day))
  }
}

pub spec fn are_needed(db: State, tree_id: Str, today: Date, listed: [NeededJob]) -> Bool {
  (every job in listed { is_needed(db, tree_id, today, job) }) and every job_id: Text {
    if needs(db, tree_id, job_id) { listed.any(job => job.id == job_id) }
  }
}

spec fn is_first_in(season: Season, from: Date, date: Date) -> Bool {
  season.has(date.month) and date >= from and every day: Date {
    if from <= day < date { not season.has(day.month) }
  }
}

pub spec fn are_delays(
  needed: [NeededJob],
  job_id: Str,
  ready: Date,
  rest_end: Date,
  delays: [Delay],
) -> Bool {
  (every other in needed {
    other.id == job_id or delays.any(delay => delay.job_id == other.id) or every date: Date {
      if is_first_in(other.details.months, max(ready, other.due), date) {
        stays_open(other.details.months, date, rest_end)
      }
    }
  })
    and every delay in delays {
      any other in needed {
        other.id == delay.job_id
          and other.id != job_id
          and delay.job == other.details.name
          and is_first_in(other.details.months, max(ready, other.due), delay.from)
          and not stays_open(other.details.months, delay.from, rest_end)
          and is_first_in(other.details.months, rest_end, delay.to)
      }
    }
}

// What's true of those lists is true of the rows that they came from.
pub proof fn delays_are_warnings(
  db: State,
  tree_id: Str,
  needed: [NeededJob],
  job_id: Str,
  today: Date,
  ready: Date,
  rest_end: Date,
  delays: [Delay],
) {
  require are_needed(db, tree_id, today, needed)
    and are_delays(needed, job_id, ready, rest_end, delays)
  require every day: Date {
    (day >= ready) == (day >= today and rests.have_ended(db, tree_id, day))
  }

  claim misses_no_warning(db, tree_id, job_id, today, rest_end, delays)
  claim every delay in delays { is_true_warning(db, tree_id, job_id, today, rest_end, delay) }
}
