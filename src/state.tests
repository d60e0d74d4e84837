// Runs generated steps on the real exports and on a plain model of one tree, which is written from
// NOTES.md and finds its dates by turning a calendar's pages. It checks what no claim does, such as
// each stage of a request, and that the claims themselves mean what NOTES.md says.
import calls { Edit, Seen }
import server/backend
import ./helpers { on }
import ./inbox
import ./journal
import ./jobs
import ./outlook
import ./own_settings
import ./plans
import ./recording { Warned, Work }
import ./requests

table Person | rank: Int {
  ken        | 0
  owner      | 5
  mori       | 1
}

table Task | rest_days: Int | months: [time.Month] {
  feed     | 0              | [3, 4, 5, 6]
  repot    | 30             | [2, 3]
  pinch    | 5              | [4, 9]
}

table Pause | length: Duration {
  minutes   | 10m
  day       | 24h
  days      | 120h
  month     | 720h
}

table Pace | frequency: Frequency {
  any_time | :any_time
  often    | :days(4)
  monthly  | :days(30)
  yearly   | :years(1)
  seldom   | :years(2)
}

table Months | months: Season {
  march      | [3]
  winter     | [11, 12, 1, 2, 3]
  twice      | [4, 5, 10]
  all_year   | [1, 2, 3, 4, 5, 6, 7, 8, 9, 10, 11, 12]
}

table Rest | days: RestDays {
  nothing  | 0
  short    | 3
  long     | 40
}

// The job's frequency, or one of the tree's own settings, which none clears.
type Setting = usual_pace(Pace) | own_pace(Pace?) | own_months(Months?) | own_rest(Rest?)
type Settings = List<(Task, Setting)> where it.size <= 8

type DaysAgo = Int where 0 <= it <= 6

// A step that needs an entry or a request takes the latest one, or for `true` the one before it.
type Step =
  | record(Person, Task, DaysAgo)
  | look  // Done is tapped on the garden as it was at the last look.
  | tick_off(Person, Task)
  | report(Person, Task, DaysAgo)
  | approve_own(Task, DaysAgo)
  | give_leave(Task)
  | use_leave(DaysAgo)
  | take_back(Bool)
  | answer(Bool, is_approved: Bool)
  | cross_out(Person, Bool)
  | set(Task, Setting)
  | wait(Pause)

type Steps = List<Step> where it.size <= 24

data Done {
  task: Task,
  day: Date,
  rest_days: Int,
  author: Person,
  at: Moment,
  standing: journal.Standing,
  is_answered: Bool = false,
  is_marked: Bool = false,
  counts: Bool = true,  // until it's crossed out
}

// Only Ken asks for leave. `closed` is its stage once it's used or taken back.
data Leave {
  id: Text,
  task: Task,
  from: Date,
  covers: List<Int>,
  is_overtaken: Bool = false,
  closed: requests.Stage? = none,
}

data Calendar {
  usual_pace: Pace = :any_time,
  pace: Pace? = none,
  months: Months? = none,
  rest: Rest? = none,
}

data Model {
  now: Moment,
  today: Date,
  done: List<Done> = [],
  leaves: List<Leave> = [],
  calendars: List<Calendar> = Task.all.map(_ => Calendar {}),
  cards: List<Warned> = Task.all.map(_ => Warned()),
}

fn after(day: Date, days: Int) -> Date { day.plus_days(days) else never }

fn rests_on(work: Done, day: Date) -> Bool {
  work.counts and work.day <= day < after(work.day, work.rest_days)
}

fn Model.suits(self, task: Task, day: Date) -> Bool {
  if @calendars[Int(task)].months is some(own) {
    own.months.has(day.month)
  } else {
    task.months.has(day.month)
  }
}

fn Model.last_done(self, task: Task, through: Date) -> Date? {
  @done.filter(it => it.counts and it.task == task and it.day <= through).map(it => it.day).max()
}

// When the task is due, going by the entries that are dated up to this day.
fn Model.due(self, task: Task, through: Date) -> Date? {
  calendar = @calendars[Int(task)]
  var day = try @last_done(task, through)
  match (calendar.pace else calendar.usual_pace).frequency {
    :any_time => none
    :days(count) => after(day, count)
    :years(count) => {
      if calendar.months != :all_year {
        while @suits(task, day) and @suits(task, after(day, -1)) { day = after(day, -1) }
      }

      Date.of(day.year + count, day.month, 1)
    }
  }
}

// The numbers of the entries that pass this test.
fn Model.numbers(self, passes: fn(Done) -> Bool) -> List<Int> {
  var numbers = List<Int>()
  for index, work in @done {
    if passes(work) { numbers.push(index + 1) }
  }

  numbers
}

fn Model.running(self) -> List<Int> { @numbers(work => rests_on(work, @today)) }

fn Model.in_the_way(self, new: Done) -> List<Int> {
  @numbers(
    work => rests_on(work, new.day)
      or (work.counts and work.day > new.day and rests_on(new, work.day))
  )
}

fn Model.is_good(self, leave: Leave) -> Bool {
  leave.closed is none and not leave.is_overtaken and not @running().is_empty()
}

// A new rest overtakes any leave that was given by its last day.
fn Model.add(edit self, work: Done) {
  for edit leave in @leaves {
    if rests_on(work, max(work.day, leave.from)) { leave.is_overtaken = true }
  }

  is_marked = work.author is not :owner and work.standing is :ordinary and not @running().is_empty()
  @done.push(Done { ..work, is_marked })
}

fn Model.earliest(self, task: Task) -> Date {
  var day = max(@today, @due(task, @today) else @today)
  while not @suits(task, day) or @done.any(work => rests_on(work, day)) { day = after(day, 1) }
  day
}

fn Model.season_end(self, task: Task) -> Date? {
  if @calendars[Int(task)].months == :all_year { return none }
  var day = @earliest(task)
  while @suits(task, after(day, 1)) { day = after(day, 1) }
  day
}

fn Model.work(self, author: Person, task: Task, days_ago: Int) -> Done {
  rest_days = @calendars[Int(task)].rest?.days else task.rest_days
  Done { task, day: after(@today, -days_ago), rest_days, author, at: @now, standing: :ordinary }
}

// Each warning is what the dates would really be, were the job recorded today.
fn Model.warned(self, task: Task) -> Warned {
  later = Model { ..self, done: @done + [@work(:owner, task, 0)] }
  missed = Task.all.filter(
    other => other != task and @season_end(other) is some(end) and later.earliest(other) > end
  )
  Map.of(missed, other => (other.name, later.earliest(other)))
}

fn Model.warnings(self, task: Task) -> List<Text> {
  @warned(task).map((name, day) => "{name} {@earliest(Task.from_name(name) else never)} {day}")
}

// Whether the task would now cost a season that its card hadn't warned of. It would if a season
// closes between the date that the card gave and the true one.
fn Model.is_card_short(self, task: Task) -> Bool {
  @warned(task).any((name, true_day) => {
    other = Task.from_name(name) else never
    var day = max(@earliest(other), @cards[Int(task)].get(name) else @today)
    while day < true_day and (not @suits(other, day) or @suits(other, after(day, 1))) {
      day = after(day, 1)
    }

    day < true_day
  })
}

// Makes one change as the server would, and says whether it was saved.
fn is_saved<E>(
  edit db: State,
  who: Person,
  now: Moment,
  change: fn(edit State, edit saved_state.Tx) fails E,
) -> Bool {
  var changed = copy db, tx = saved_state.fake_tx(who.name, now, who.rank)
  change(edit changed, edit tx) catch _ { return false }
  leave_news.tell_holders(db, edit changed, edit tx)
  saved_state.run_rules(db, changed, edit tx)
  expect tx.broken_rule is none
  db = changed
  true
}

// The form is up to date, and only today's work needs its warnings.
fn sent(model: Model, work: Done) -> Work {
  warned = if work.day == model.today { model.warned(work.task) } else { Map() }
  Work { tree_id: "pine", job_id: work.task.name, day: work.day, is_day_chosen: true, warned }
}

fn record(edit db: State, edit model: Model, work: Done, is_ticked_off: Bool = false) {
  clashes = model.in_the_way(work)
  fitting = model.leaves.find_where(leave => {
    work.author is :ken
      and leave.task == work.task
      and leave.from <= work.day
      and model.is_good(leave)
      and clashes.all(it => leave.covers.has(it))
  })

  was_saved = is_saved(edit db, work.author, model.now, (edit draft, edit tx) => {
    if is_ticked_off {
      _ = recording.record_today(
        edit draft,
        edit tx,
        "pine",
        work.task.name,
        model.cards[Int(work.task)],
      )
    } else {
      _ = recording.record(edit draft, edit tx, sent(model, work))
    }
  })

  is_unwarned = is_ticked_off and model.is_card_short(work.task)
  expect was_saved == ((clashes.is_empty() or fitting is not none) and not is_unwarned)
  if is_unwarned { return }
  if clashes.is_empty() {
    model.add(work)
  } else if fitting is some(index) {
    model.leaves[index].closed = :done
    model.add(Done { ..work, standing: :approved })
  }
}

fn own_of(calendar: Calendar) -> OwnSettings {
  OwnSettings {
    months: calendar.months?.months,
    rest_days: calendar.rest?.days,
    frequency: calendar.pace?.frequency,
  }
}

fn set(edit db: State, edit model: Model, task: Task, setting: Setting) {
  was = own_of(model.calendars[Int(task)])
  edit calendar = model.calendars[Int(task)]
  match setting {
    :usual_pace(pace) => calendar.usual_pace = pace
    :own_pace(pace) => calendar.pace = pace
    :own_months(months) => calendar.months = months
    :own_rest(rest) => calendar.rest = rest
  }

  job = db.jobs.get(task.name)?.details else never
  usual = Edit.of(job, JobDetails { ..job, frequency: calendar.usual_pace.frequency })
  own = Edit.of(was, own_of(calendar))
  expect is_saved(edit db, :owner, model.now, (edit draft, edit tx) => {
    _ = jobs.update(edit draft, edit tx, task.name, usual)
    _ = own_settings.update(edit draft, edit tx, "pine", task.name, own)
  })
}

fn pick(size: Int, is_earlier: Bool) -> Int? {
  index = size - if is_earlier { 2 } else { 1 }
  if index >= 0 { index } else { none }
}

fn run_step(edit db: State, edit model: Model, step: Step) {
  model.now = model.now + 1s  // A fake_tx makes its ids from the time.
  now = model.now
  match step {
    :record(who, task, days_ago) =>
      record(edit db, edit model, copy model.work(who, task, days_ago))
    :look => model.cards = Task.all.map(task => model.warned(task))
    :tick_off(who, task) =>
      record(edit db, edit model, copy model.work(who, task, 0), is_ticked_off: true)
    :use_leave(days_ago) => {
      task = model.leaves.last()?.task else return
      record(edit db, edit model, copy model.work(:ken, task, days_ago))
    }
    :report(who, task, days_ago) => {
      work = model.work(who, task, days_ago)
      expect is_saved(
        edit db,
        who,
        now,
        (edit draft, edit tx) => _ = recording.report(edit draft, edit tx, sent(model, work)),
      )
      model.add(Done {
        ..work,
        standing: if model.in_the_way(work).is_empty() { :ordinary } else { :waiting },
      })
    }
    :approve_own(task, days_ago) => {
      work = model.work(:owner, task, days_ago)
      seen = model.in_the_way(work)
      expect is_saved(
        edit db,
        :owner,
        now,
        (edit draft, edit tx) => _ =
          recording.record_in_rest(edit draft, edit tx, sent(model, work), Seen.of(seen)),
      )
      model.add(Done { ..work, standing: if seen.is_empty() { :ordinary } else { :approved } })
    }
    :give_leave(task) => {
      var id = ""
      covers = model.running()
      was_asked = is_saved(edit db, :ken, now, (edit draft, edit tx) => {
        id = requests.ask(edit draft, edit tx, "pine", task.name, "")
      })

      expect was_asked == not covers.is_empty()
      if not was_asked { return }
      expect is_saved(
        edit db,
        :owner,
        now,
        (edit draft, edit tx) => requests.approve(edit draft, edit tx, id, Seen.of(covers), ""),
      )
      model.leaves.push(Leave { id, task, from: model.today, covers })
    }
    :take_back(is_earlier) => {
      edit leave = model.leaves[pick(model.leaves.size, is_earlier) else return]
      was_saved = is_saved(
        edit db,
        :owner,
        now,
        (edit draft, edit tx) => requests.withdraw(edit draft, edit tx, leave.id),
      )
      expect was_saved == (leave.closed is none)
      if was_saved { leave.closed = :withdrawn }
    }
    :answer(is_earlier, is_approved) => {
      index = pick(model.done.size, is_earlier) else return
      edit work = model.done[index]
      was_saved = is_saved(
        edit db,
        :owner,
        now,
        (edit draft, edit tx) => recording.answer_report(
          edit draft,
          edit tx,
          "pine",
          index + 1,
          is_approved,
        ),
      )
      expect was_saved == (work.counts and work.standing is :waiting)
      if was_saved {
        work.standing = if is_approved { :approved } else { :not_approved }
        work.is_answered = true
      }
    }
    :cross_out(who, is_earlier) => {
      index = pick(model.done.size, is_earlier) else return
      edit work = model.done[index]
      is_own_slip = work.author == who and now - work.at <= 15m and not work.is_answered
      was_saved = is_saved(
        edit db,
        who,
        now,
        (edit draft, edit tx) => recording.cross_out(edit draft, edit tx, "pine", index + 1),
      )
      expect was_saved == (work.counts and (who is :owner or is_own_slip))
      if was_saved { work.counts = false }
    }
    :set(task, setting) => set(edit db, edit model, task, setting)
    :wait(pause) => {
      model.now = now + pause.length
      model.today = after(model.today, pause.length.ms() / 86_400_000)
    }
  }
}

fn compare(db: State, model: Model) {
  ken = backend.fake_user("ken")
  plan = plans.of_tree(ken, db, model.now, "pine")
  expect plan.jobs.size == Task.all.size
  for job in plan.jobs {
    task = Task.from_name(job.id) else never
    expect job.earliest == model.earliest(task) and job.season_end == model.season_end(task)
    expect job.last_done == model.last_done(task, model.today)
    expect job.due == max(model.today, model.due(task, model.today) else model.today)
    for day in [model.today, after(model.today, -3)] {
      too_soon = outlook.of_work(ken, db, model.now, "pine", job.id, day).too_soon
      if model.due(task, day) is some(due) and day < due {
        expect too_soon?.due == due and too_soon?.last_done == model.last_done(task, day)
      } else {
        expect too_soon is none
      }
    }

    expect job.delays.map(it => "{it.job} {it.from} {it.to}").sorted()
      == model.warnings(task).sorted()
  }

  rest_ends = model.running()
    .map(number => after(model.done[number - 1].day, model.done[number - 1].rest_days))
  expect plan.rest?.rest_end == rest_ends.max()
  entries = journal.of(db, ken, "pine").sorted_by(it => it.number)
  expect entries.map(it => (it.standing, it.is_marked, it.crossed_out_by is none))
    == model.done.map(it => (it.standing, it.is_marked, it.counts))

  listed = inbox.contents(ken, db, model.now)
  waiting = model.numbers(it => it.counts and it.standing is :waiting)
  expect listed.reports.map(it => it.entry.number) == waiting[..min(10, waiting.size)]
  expect listed.reports.size + listed.later_report_count == waiting.size
  expect inbox.count(ken, db, model.now) == model.leaves.count(leave => model.is_good(leave))
  shown = listed.open.map(it => it.request) + listed.closed
  for leave in model.leaves {
    stage = shown.first_where(it => it.id == leave.id)?.stage
    if leave.closed is not none {
      expect stage == leave.closed
    } else if model.is_good(leave) {
      expect stage == :approved
    } else if model.running().any(it => leave.covers.has(it)) {
      expect stage == :overtaken
    } else {
      expect stage == model.spent_stage(leave)
    }
  }
}

// None of this leave's own rests is running. If one was cut short and another has begun in its
// place, it's listed as overtaken until the day that it would have lapsed.
fn Model.spent_stage(self, leave: Leave) -> requests.Stage {
  would_run =
    leave.covers.any(number => rests_on(Done { ..@done[number - 1], counts: true }, @today))
  if would_run and not @running().is_empty() { :overtaken } else { :lapsed }
}

// Whatever the model says, leave that anyone has seen as over is never Approved again.
fn check_leave_stays_over(db: State, now: Moment, edit over: Set<Text>) {
  listed = inbox.contents(backend.fake_user("ken"), db, now)
  for request in listed.open.map(it => it.request) + listed.closed {
    if request.stage is :approved { expect not over.has(request.id) } else { over.add(request.id) }
  }
}

test "a tree's dates, journal and leave agree with a plain model" (
  settings: Settings,
  steps: Steps,
) {
  set_time_limit(2m)
  var db = State {}
  db.trees.insert("pine", Tree { details: TreeDetails { name: "Old Pine", species: "Pine" } })
  for task in Task.all {
    db.jobs.insert(task.name, Job {
      details: JobDetails { name: task.name, months: task.months, rest_days: task.rest_days },
    })
  }

  // It's six in the morning, so no run of short pauses reaches midnight. The tree begins in a rest.
  var model = Model {
    now: time.parse("2027-03-01T06:00:00+09:00") else never,
    today: on("2027-03-01"),
  }

  run_step(edit db, edit model, :record(:mori, :pinch, 0))
  for (task, setting) in settings { set(edit db, edit model, task, setting) }
  var over = Set<Text>()
  for step in steps {
    run_step(edit db, edit model, step)
    check_leave_stays_over(db, model.now, edit over)
    compare(db, model)
  }
}
