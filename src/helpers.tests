// The gardens that scenes begin with, on March 1, 2027, and the steps that they share.
import calls { Edit, Seen }
import tasks
import time { Date }
import server/scenarios { Checkpoint, Reply, TestClient, wait }
import ../share/frequencies { Frequency }
import ./account { signed_in }
import ./jobs { JobDetails, ListedJob }
import ./journal
import ./people { invited }
import ./plans { JobPlan }
import ./recording { Warned, Work }
import ./requests
import ./trees { ListedTree, TreeDetails }

pub data Garden {
  owner: TestClient,
  kenji: TestClient,
  yui: TestClient,
  pine: Text,
  maple: Text,
  repotting: Text,
  pruning: Text,
  wiring: Text,
  feeding: Text,
}

// Repotting today leaves one day of March, and pruning today leaves none.
pub fn planted() -> Garden {
  owner = signed_in("owner")
  _ = owner.send(Server.account.rename(Edit.of("Owner", "Haruko")))
  Garden {
    kenji: invited("Kenji").0,
    yui: invited("Yui").0,
    pine: owner.send(Server.trees.add(TreeDetails { name: "Old Pine", species: "Black pine" })),
    maple: owner.send(Server.trees.add(TreeDetails { name: "Momiji", species: "Maple" })),
    repotting: add_job(owner, "Repotting", [2, 3], 30),
    pruning: add_job(owner, "Pruning", [3, 4, 5], 31),
    wiring: add_job(owner, "Wiring", [11, 12, 1, 2], 14),
    feeding: add_job(owner, "Feeding", [3, 4, 5, 6, 9, 10], 0),
    owner,
  }
}

// In use are just Repotting, Pruning and Misting.
pub fn misted() -> Garden {
  garden = planted()
  for id in [garden.wiring, garden.feeding] { garden.set_retired(id, true) }
  garden.add_misting()
  garden
}

// Kenji has repotted the pine today, so it rests until March 31.
pub fn repotted() -> Garden {
  garden = planted()
  _ = garden.kenji.send(Server.recording.record(garden.warned_work(garden.repotting)))
  garden
}

pub fn Garden.add_misting(self) {
  _ = add_job(@owner, "Misting", [1, 2, 3, 4, 5, 6, 7, 8, 9, 10, 11, 12], 0)
}

pub fn add_job(owner: TestClient, name: Str, months: List<time.Month>, rest_days: Int) -> Text {
  owner.send(Server.jobs.add(JobDetails { name, months, rest_days }))
}

pub fn on(day: Str) -> Date { Date.parse(day) else panic("not a date") }

// As from someone who has agreed to any job's missing any season.
pub fn Garden.all_warned(self) -> Warned {
  Map.of([@repotting, @pruning, @wiring, @feeding], id => (id, on("9999-12-31")))
}

// Work on the pine for a chosen day, from someone who has agreed to every season's warning. So it's
// never refused for costing a season, which src/warning_first.tests tries.
pub fn Garden.warned_work(self, job_id: Str, day: Str = "2027-03-01") -> Work {
  Work { tree_id: @pine, job_id, day: on(day), is_day_chosen: true, warned: @all_warned() }
}

pub fn Garden.on_maple(self, work: Work) -> Work { Work { ..work, tree_id: @maple } }

pub fn Garden.job(self, id: Str) -> ListedJob {
  @owner.send(Server.jobs.list()).first_where(it => it.id == id) else never
}

pub fn Garden.tree(self, id: Str) -> ListedTree { @owner.send(Server.plans.of_tree(id)).tree }

pub fn Garden.set_retired(self, job_id: Str, is_retired: Bool) {
  saved = @job(job_id).details
  _ = @owner.send(Server.jobs.set_retired(job_id, is_retired, Edit.of(saved, saved)))
}

pub fn Garden.set_archived(self, tree_id: Str, is_archived: Bool) {
  saved = @tree(tree_id).details
  _ = @owner.send(Server.trees.set_archived(tree_id, is_archived, Edit.of(saved, saved)))
}

pub fn Garden.change_job(self, job_id: Str, change: fn(edit JobDetails)) {
  saved = @job(job_id).details
  var details = copy saved
  change(edit details)
  _ = @owner.send(Server.jobs.update(job_id, Edit.of(saved, details)))
}

pub fn Garden.change_tree(self, tree_id: Str, change: fn(edit TreeDetails)) {
  saved = @tree(tree_id).details
  var details = copy saved
  change(edit details)
  _ = @owner.send(Server.trees.update(tree_id, Edit.of(saved, details)))
}

// The pine then needs every job but these.
pub fn Garden.skip(self, job_ids: List<Text>) {
  @change_tree(@pine, tree => tree.skipped_jobs = job_ids)
}

pub fn Garden.want(self, job_id: Str, frequency: Frequency) {
  @change_job(job_id, job => job.frequency = frequency)
}

pub fn Garden.plan(self, tree_id: Str, job_id: Str) -> JobPlan {
  @yui.send(Server.plans.of_tree(tree_id)).jobs.first_where(it => it.id == job_id) else never
}

// The job's suggested date on this tree.
pub fn Garden.date(self, tree_id: Str, job_id: Str) -> Text { "{@plan(tree_id, job_id).earliest}" }

// What doing the job today would push, as in "Repotting to 2028-02-01".
pub fn Garden.warnings(self, tree_id: Str, job_id: Str) -> List<Text> {
  @plan(tree_id, job_id).delays.map(it => "{it.job} to {it.to}")
}

// Latest first.
pub fn Garden.entries(self, tree_id: Str) -> List<journal.ListedEntry> {
  @owner.send(Server.journal.of_tree(tree_id)).entries
}

// The pine's journal, with a line such as "2027-03-01 Repotting Kenji" for each entry.
pub fn Garden.journal(self) -> List<Text> {
  @entries(@pine).map(it => "{it.day} {it.job} {it.author}")
}

// The day that the pine is ready, if it's resting.
pub fn Garden.resting_until(self) -> Date? {
  @owner.send(Server.plans.of_tree(@pine)).rest?.rest_end
}

// Where each of the pine's entries stands with the owner, latest first.
pub fn Garden.standings(self) -> List<journal.Standing> { @entries(@pine).map(it => it.standing) }

// The first line of each mail that has reached this person, once the server has had time to send.
pub fn mail_to(name: Str, since: Checkpoint) -> List<Text> {
  wait(20s)
  since.outgoing_calls("MAIL {name}@example.com").map(mail => Text(mail.body.lines()[0]))
}

// Kenji has repotted the pine, and Yui has asked to feed it. This returns her request's id.
pub fn yui_asks(garden: Garden) -> Text {
  _ = garden.kenji.send(Server.recording.record(garden.warned_work(garden.repotting, "2027-02-20")))
  garden.yui.send(Server.requests.ask(garden.pine, garden.feeding, "It looks pale."))
}

// Gives this person leave to do the job in the rest of the pine's first entry, and lets the mail
// about that arrive.
pub fn Garden.give_leave(self, holder: TestClient, job_id: Str) {
  id = holder.send(Server.requests.ask(@pine, job_id, ""))
  @owner.send(Server.requests.approve(id, Seen.of([1]), ""))
  wait(20s)
}

// The garden after some days. Everyone signs in again, since a session doesn't last a month.
pub fn days_later(garden: Garden, days: Int) -> Garden {
  wait(24h * days)
  Garden { ..garden, owner: signed_in("owner"), kenji: signed_in("Kenji"), yui: signed_in("Yui") }
}

// The status of each reply, when these two calls are sent together.
pub fn race(first: concurrent fn() -> Reply, second: concurrent fn() -> Reply) -> List<Int> {
  replies = tasks.map_index(2, i => if i == 0 { first() } else { second() })
  replies.map(reply => Int(reply.status()))
}
