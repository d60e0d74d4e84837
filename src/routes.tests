// Whatever a helper keeps on sending, a reply may grow only in step with it. One that grew faster
// would soon be too big to send, and its screen would be lost to everyone.
import extra/data_table { Query }
import server/scenarios
import ./helpers { Garden, on, planted }
import ./main { play }
import ./recording { Work }

data Chore { has_rest: Bool, is_backdated: Bool }
type Call = record(Chore) | report(Chore) | ask(Chore) | ask_and_withdraw(Chore)
type Round = List<Call> where 1 <= it.size <= 3

fn work_of(garden: Garden, chore: Chore) -> Work {
  job_id = if chore.has_rest { garden.wiring } else { garden.feeding }
  garden.warned_work(job_id, if chore.is_backdated { "2027-02-25" } else { "2027-03-01" })
}

// Recording and asking may be refused, which is no matter.
fn send(garden: Garden, call: Call) {
  yui = garden.yui
  match call {
    :record(chore) => _ = yui.post_call(Server.recording.record(work_of(garden, chore)))
    :report(chore) => _ = yui.send(Server.recording.report(work_of(garden, chore)))
    :ask(chore) | :ask_and_withdraw(chore) => {
      asking = Server.requests.ask(garden.pine, work_of(garden, chore).job_id, "")
      id = yui.send(asking) catch _ { return }
      if call is :ask_and_withdraw(_) { yui.send(Server.requests.withdraw(id)) }
    }
  }
}

// The size of each reply that a helper's calls can add to.
fn reply_sizes(garden: Garden) -> List<Int> {
  owner = garden.owner
  replies = [
    owner.post_call(Server.inbox.contents()),
    owner.post_call(Server.journal.of_tree(garden.pine)),
    owner.post_call(Server.garden_journal.page(Query {})),
    owner.post_call(Server.plans.of_garden()),
    owner.post_call(Server.plans.of_tree(garden.pine)),
    owner.post_call(Server.outlook.of_work(garden.pine, garden.wiring, on("2027-02-25"))),
  ]

  expect replies.all(reply => reply.status() == 200)
  replies.map(reply => reply.body.size)
}

test "no reply grows faster than what a helper has sent" (round: Round) with scenarios {
  set_time_limit(3m)
  play(() => {
    garden = planted()
    var sizes: List<List<Int>> = [reply_sizes(garden)]
    for _ in 0..2 {
      for _ in 0..20 {
        for call in round { send(garden, call) }
      }

      sizes.push(reply_sizes(garden))
    }

    // If a reply grew with the square, the second 20 rounds would add three times as much.
    for i, at_first in sizes[0] {
      (first_growth, second_growth) = (sizes[1][i] - at_first, sizes[2][i] - sizes[1][i])
      expect second_growth <= first_growth.abs() * 3 / 2
    }
  })
}
