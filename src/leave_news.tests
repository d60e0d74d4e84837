// Kenji repots the pine on March 1 in each scene, so it rests through March 30.
import calls { Edit, Seen }
import time { Date }
import server/scenarios {
  TestClient, checkpoint, move_clock, power_loss, send_sigterm, set_peer, start, wait,
}
import ./account { signed_in }
import ./helpers { Garden, days_later, mail_to, planted, race, repotted }
import ./inbox { ListedRequest }
import ./main { play }
import ./outlook
import ./people { invited }
import ./plans
import ./recording { Work }
import ./requests
import ./jobs

with scenarios

const pruning = "Pruning on Old Pine"

fn approved(work: Str, last_day: Str) -> Text {
  "The owner has approved {work}. Your leave is good through {last_day}."
}

fn good_again(work: Str, last_day: Str) -> Text {
  "Your leave for {work} is good again, through {last_day}."
}

fn ended(work: Str, cause: Str) -> Text {
  "Your leave for {work} has ended, because {cause} began a new rest. You have to ask again."
}

fn on_hold(work: Str) -> Text {
  "Your leave for {work} is on hold, because the owner has put the job or the tree aside. Please wait."
}

test "a helper is mailed when the owner's own work ends their leave" {
  play(() => {
    garden = repotted()
    garden.give_leave(garden.yui, garden.pruning)
    since = checkpoint()
    approve_own(garden, garden.warned_work(garden.repotting))
    expect mail_to("yui", since) == [ended(pruning, "Repotting")]
  })
}

test "a helper is mailed to wait when their job is retired" {
  play(() => {
    garden = repotted()
    garden.give_leave(garden.yui, garden.pruning)
    since = checkpoint()
    garden.set_retired(garden.pruning, true)
    expect mail_to("yui", since) == [on_hold(pruning)]
  })
}

fn approve_own(garden: Garden, work: Work) {
  _ = garden.owner.send(Server.recording.record_in_rest(work, rests_in_the_way(garden, work)))
}

test "leave is mailed with its last day, and its end is mailed once" {
  play(() => {
    (garden, since) = (repotted(), checkpoint())
    garden.give_leave(garden.yui, garden.pruning)
    wait(24h * 4)
    approve_own(garden, garden.warned_work(garden.feeding, "2027-03-05"))
    first = approved(pruning, "March 30, 2027")
    expect mail_to("yui", since) == [first] and cards(garden)[0].stage is :approved

    wiring = garden.warned_work(garden.wiring, "2027-03-05")
    approve_own(garden, wiring)
    expect mail_to("yui", since) == [first, ended(pruning, "Wiring")]

    // With both rests gone, the card says that it has lapsed, and then goes back.
    garden.owner.send(Server.recording.cross_out(garden.pine, 3))
    if each(false, true) {
      garden.owner.send(Server.recording.cross_out(garden.pine, 1))
    }

    approve_own(garden, wiring)
    expect mail_to("yui", since).size == 2 and cards(garden)[0].stage is :overtaken
  })
}

test "leave whose rest is crossed out brings no mail until another is running" {
  play(() => {
    garden = repotted()
    garden.give_leave(garden.yui, garden.pruning)
    since = checkpoint()
    garden.owner.send(Server.recording.cross_out(garden.pine, 1))
    expect mail_to("yui", since).is_empty()
    _ = garden.kenji.send(
      Server.recording.record(garden.warned_work(garden.repotting, "2027-02-28"))
    )
    expect mail_to("yui", since) == [ended(pruning, "Repotting")]
    expect garden.entries(garden.pine).all(it => not it.is_marked)
  })
}

test "a rest that was over when it was recorded doesn't use up the mail for lapsed leave" {
  play(() => {
    var garden = repotted()
    garden.give_leave(garden.yui, garden.pruning)
    garden.owner.send(Server.recording.cross_out(garden.pine, 1))
    garden = days_later(garden, 19)
    since = checkpoint()
    _ = garden.kenji.send(Server.recording.record(garden.warned_work(garden.wiring, "2027-03-02")))
    expect mail_to("yui", since).is_empty()
    _ = garden.kenji.send(
      Server.recording.record(garden.warned_work(garden.repotting, "2027-03-20"))
    )
    expect mail_to("yui", since) == [ended(pruning, "Repotting")]
  })
}

test "each holder hears of a hold and of its end, and one's work ends the other's leave" {
  play(() => {
    garden = repotted()
    for holder in [garden.kenji, garden.yui] { garden.give_leave(holder, garden.pruning) }
    since = checkpoint()
    garden.set_retired(garden.pruning, true)
    garden.set_archived(garden.pine, true)
    garden.set_retired(garden.pruning, false)
    for name in ["kenji", "yui"] { expect mail_to(name, since) == [on_hold(pruning)] }

    garden.set_archived(garden.pine, false)
    both: List<Text> = [on_hold(pruning), good_again(pruning, "March 30, 2027")]
    for name in ["kenji", "yui"] { expect mail_to(name, since) == both }

    _ = garden.kenji.send(Server.recording.record(garden.warned_work(garden.pruning)))
    expect mail_to("kenji", since) == both
    expect mail_to("yui", since) == both + [ended(pruning, "Pruning")]
  })
}

test "leave that's good again has an earlier last day if its longest rest was crossed out" {
  play(() => {
    garden = repotted()
    approve_own(garden, garden.warned_work(garden.wiring))
    id = garden.yui.send(Server.requests.ask(garden.pine, garden.pruning, ""))
    garden.owner.send(Server.requests.approve(id, Seen.of([1, 2]), ""))
    garden.set_retired(garden.pruning, true)
    garden.owner.send(Server.recording.cross_out(garden.pine, 1))
    wait(20s)
    since = checkpoint()
    garden.set_retired(garden.pruning, false)
    expect mail_to("yui", since) == [good_again(pruning, "March 14, 2027")]
  })
}

test "leave that has run out brings no mail" {
  play(() => {
    var garden = repotted()
    garden.give_leave(garden.yui, garden.pruning)
    since = checkpoint()
    garden = days_later(garden, 30)
    _ = garden.kenji.send(Server.recording.record(garden.warned_work(garden.wiring, "2027-03-31")))
    expect mail_to("yui", since).is_empty()
  })
}

test "two rests that begin at once bring one mail, even if one is the holder's own" {
  play(() => {
    garden = repotted()
    garden.give_leave(garden.yui, garden.pruning)
    (wiring, since) = (Server.recording.report(garden.warned_work(garden.wiring)), checkpoint())
    statuses = simulate(
      only: [],
      () => race(() => garden.yui.post_call(wiring), () => garden.kenji.post_call(wiring)),
    )
    expect statuses == [200, 200] and mail_to("yui", since) == [ended(pruning, "Wiring")]
  })
}

// Stops leave for Pruning, with an entry that begins a rest or else by retiring the job.
fn stop_leave(garden: Garden, client: TestClient, is_entry: Bool) {
  if is_entry {
    _ = client.send(
      Server.recording.record_in_rest(garden.warned_work(garden.wiring), Seen.of([1]))
    )
  } else {
    details = garden.job(garden.pruning).details
    _ = client.send(Server.jobs.set_retired(garden.pruning, true, Edit.of(details, details)))
  }
}

test "the mail outlasts a power cut, and neither a refusal nor a repeat sends any" {
  play(() => {
    garden = repotted()
    garden.give_leave(garden.yui, garden.pruning)
    (is_entry, since) = (each(true, false), checkpoint())
    text = if is_entry { ended(pruning, "Wiring") } else { on_hold(pruning) }
    expect stop_leave(garden, garden.kenji, is_entry) fails e and e.kind is :forbidden
    expect mail_to("yui", since).is_empty()

    same_call = garden.owner.with_header("idempotency-key", "the-change")
    set_peer("smtp", :down)
    stop_leave(garden, same_call, is_entry)
    power_loss()
    set_peer("smtp", :ok)
    start([])
    expect mail_to("yui", since) == [text]
    stop_leave(garden, same_call, is_entry)
    expect mail_to("yui", since) == [text]
  })
}

test "a helper's last mail is the latest news, even after the relay was down" {
  play(() => {
    (garden, since) = (repotted(), checkpoint())
    wait(20s)
    set_peer("smtp", :down)
    garden.give_leave(garden.yui, garden.pruning)
    wait(each(0s, 5m, 100h))
    approve_own(garden, garden.warned_work(garden.wiring))
    set_peer("smtp", :ok)
    wait(30m)
    expect mail_to("yui", since) == [approved(pruning, "March 30, 2027"), ended(pruning, "Wiring")]
  })
}

test "a helper who has been disabled gets no mail, and that doesn't hold up any later" {
  play(() => {
    (garden, (mori, mori_id)) = (repotted(), invited("Mori", :teacher))
    garden.give_leave(mori, garden.pruning)
    since = checkpoint()
    garden.owner.send(Server.people.set_disabled(mori_id, true))
    garden.set_retired(garden.pruning, true)
    expect mail_to("mori", since).is_empty()
    garden.owner.send(Server.people.set_disabled(mori_id, false))
    garden.set_retired(garden.pruning, false)
    expect mail_to("mori", since) == [good_again(pruning, "March 30, 2027")]
  })
}

// ## Whatever happens, the mail follows the cards

type Holder = kenji | yui
type Task = pruning | feeding | wiring
type DaysAgo = Int where 0 <= it <= 20
type EntryNumber = Int where 1 <= it <= 3
type Pause = Int where 1 <= it <= 16

// The last three undo themselves when they're taken again.
type Step =
  | give_leave(Holder, Task)
  | take_back
  | record(Holder, Task)
  | report(Holder, Task, DaysAgo)
  | approve_own(Task, DaysAgo)
  | cross_out(EntryNumber)
  | wait_days(Pause)
  | retire(Task)
  | skip(Task)
  | archive

// Few scenes fit in a test run, so none is short.
type Steps = List<Step> where 8 <= it.size <= 20

fn client_of(garden: Garden, holder: Holder) -> TestClient {
  if holder is :kenji { garden.kenji } else { garden.yui }
}

fn id_of(garden: Garden, task: Task) -> Text {
  match task {
    :pruning => garden.pruning
    :feeding => garden.feeding
    :wiring => garden.wiring
  }
}

fn cards(garden: Garden) -> List<ListedRequest> {
  listed = garden.owner.send(Server.inbox.contents())
  listed.open.map(it => it.request) + listed.closed
}

// Any of these may be refused, and then no card changes.
fn take_step(edit garden: Garden, step: Step) fails calls.CallError {
  (owner, pine) = (copy garden.owner, copy garden.pine)
  plan = owner.send(Server.plans.of_tree(pine))
  match step {
    :give_leave(holder, task) => {
      job_id = id_of(garden, task)
      id = client_of(garden, holder).send(Server.requests.ask(pine, job_id, ""))
      seen = rests_in_the_way(garden, Work { tree_id: pine, job_id, day: plan.today })
      owner.send(Server.requests.approve(id, seen, ""))
    }
    :take_back => owner.send(Server.requests.withdraw(cards(garden)[0].id))
    :record(holder, task) => _ =
      client_of(garden, holder).send(Server.recording.record(work_of(garden, task, plan.today, 0)))
    :report(holder, task, days_ago) => _ = client_of(garden, holder)
      .send(Server.recording.report(work_of(garden, task, plan.today, days_ago)))
    :approve_own(task, days_ago) => approve_own(garden, work_of(garden, task, plan.today, days_ago))
    :cross_out(number) => owner.send(Server.recording.cross_out(pine, number))
    :wait_days(days) => {
      move_clock(24h * days)
      garden = Garden {
        ..garden,
        owner: signed_in("owner"),
        kenji: signed_in("Kenji"),
        yui: signed_in("Yui"),
      }
    }
    :retire(task) => {
      id = id_of(garden, task)
      is_retired = owner.send(Server.jobs.list()).any(job => job.id == id and job.is_retired)
      garden.set_retired(id, not is_retired)
    }
    :skip(task) => {
      is_skipping = not plan.tree.details.skipped_jobs.is_empty()
      garden.skip(if is_skipping { [] } else { [id_of(garden, task)] })
    }
    :archive => garden.set_archived(pine, not plan.tree.is_archived)
  }
}

fn work_of(garden: Garden, task: Task, today: Date, days_ago: Int) -> Work {
  Work {
    tree_id: garden.pine,
    job_id: id_of(garden, task),
    day: today.plus_days(-days_ago) else never,
    is_day_chosen: true,
    warned: garden.all_warned(),
  }
}

fn rests_in_the_way(garden: Garden, work: Work) -> Seen<List<Int>> {
  shown = garden.owner.send(Server.outlook.of_work(work.tree_id, work.job_id, work.day))
  Seen.of(shown.clashes.map(it => it.number))
}

// The mail that a card calls for, given each stage that it has had before.
fn mail_for(garden: Garden, card: ListedRequest, earlier: [requests.Stage]) -> Text? {
  work = "{card.job} on Old Pine"
  match (earlier.last() else :waiting, card.stage) {
    (:waiting, :approved) => approved(work, last_day_of_rest(garden))
    (:approved, :on_hold) => on_hold(work)
    (:on_hold, :approved) => good_again(work, last_day_of_rest(garden))
    (_, :overtaken) if not earlier.has(:overtaken) => {
      entries = garden.entries(garden.pine)
      ended(work, entries.max_by(it => it.number)?.job else never)
    }
    (_, :withdrawn) if not earlier.has(:withdrawn) =>
      "The owner has taken back her leave for {work}."
    else => none
  }
}

fn last_day_of_rest(garden: Garden) -> Text {
  ready = garden.owner.send(Server.plans.of_tree(garden.pine)).rest?.rest_end else never
  day = ready.plus_days(-1) else never
  "{time.month_names[day.month - 1]} {day.day}, {day.year}"
}

test "after any step, each helper is mailed just what their cards' changes call for" (
  steps: Steps,
) {
  set_time_limit(5m)
  play(() => {
    var garden = repotted(), stages = Map<Text, List<requests.Stage>>()
    garden.give_leave(garden.yui, garden.pruning)
    stages[cards(garden)[0].id] = [:approved]
    for step in steps {
      since = checkpoint()
      take_step(edit garden, step) catch e { expect e.kind is :forbidden | :invalid | :not_found }
      var expected = Map<Text, List<Text>>()
      for card in cards(garden) {
        edit earlier = stages.get_or_insert(card.id, [])
        if mail_for(garden, card, earlier) is some(text) {
          expected.get_or_insert(card.asker, []).push(text)
        }

        earlier.push(card.stage)
      }

      for name in ["Kenji", "Yui"] {
        expect mail_to(name.lower_ascii(), since).sorted() == (expected.get(name) else []).sorted()
      }
    }
  })
}

// ## Whatever the relay does, the mail keeps its order

table Gap | length: Duration {
  moment  | 0s
  seconds | 7s
  minutes | 4m
}

// The owner retires the job or brings it back, and then some time passes.
data Spell { is_relay_down: Bool, gap: Gap, is_restarted: Bool }
type Spells = List<Spell> where 3 <= it.size <= 6

test "a helper gets each mail once and in order, through outages and restarts" (spells: Spells) {
  set_time_limit(3m)
  play(() => {
    garden = repotted()
    garden.give_leave(garden.yui, garden.pruning)
    since = checkpoint()
    var expected = List<Text>()
    for index, spell in spells {
      set_peer("smtp", if spell.is_relay_down { :down } else { :ok }, optional: true)
      is_retired = index % 2 == 0
      garden.set_retired(garden.pruning, is_retired)
      expected.push(
        if is_retired { on_hold(pruning) } else { good_again(pruning, "March 30, 2027") }
      )
      wait(spell.gap.length)
      if spell.is_restarted {
        send_sigterm()
        start([])
      }
    }

    set_peer("smtp", :ok)
    wait(15m)
    expect mail_to("yui", since) == expected
  })
}
