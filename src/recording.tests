import calls { Edit, Seen }
import tasks
import server/scenarios { anonymous, kill, start, wait }
import ./helpers { on, planted }
import ./main { play }
import ./people { invited }
import ./plans

with scenarios

test "a helper can't work in a rest that another's entry has just begun, and is told why" {
  play(() => {
    garden = planted()
    _ = garden.kenji.send(Server.recording.record(garden.warned_work(garden.repotting)))
    second = garden.warned_work(each(garden.pruning, garden.repotting, garden.feeding))
    expect garden.yui.send(Server.recording.record(second)) fails e
      and e.message
        == "Not saved. Kenji has just recorded Repotting for March 1, 2027, so the tree rests until March 31, 2027. Only the owner can approve work during a rest."
    _ = garden.yui.send(Server.recording.record(garden.on_maple(second)))
    expect garden.journal() == ["2027-03-01 Repotting Kenji"]
  })
}

test "of three people who record at once, exactly one succeeds" {
  play(() => {
    garden = planted()
    people = [garden.kenji, garden.yui, garden.owner]
    call = Server.recording.record(garden.warned_work(garden.repotting))
    simulate(only: [], () => {
      replies = tasks.map_index(people.size, i => people[i].post_call(call))
      expect replies.map(reply => reply.status()).sorted() == [200, 403, 403]
      expect garden.journal().size == 1
    })
  })
}

test "a rest ends at midnight in Saitama" {
  play(() => {
    garden = planted()
    _ = garden.kenji.send(Server.recording.record(garden.warned_work(garden.wiring, "2027-02-16")))
    feeding = Server.recording.record(garden.warned_work(garden.feeding, "2027-03-02"))
    wait(5h + 50m)
    expect garden.yui.send(Server.recording.record(garden.warned_work(garden.feeding))) fails e
      and e.kind is :forbidden
    expect garden.yui.send(feeding) fails e and e.message.starts_with("That day hasn't come yet.")
    wait(10m)
    _ = garden.yui.send(feeding)
  })
}

test "a job with no rest leaves the tree free on the same day" {
  play(() => {
    garden = planted()
    _ = garden.kenji.send(Server.recording.record(garden.warned_work(garden.feeding)))
    _ = garden.yui.send(Server.recording.record(garden.warned_work(garden.repotting)))
    expect garden.journal() == ["2027-03-01 Repotting Yui", "2027-03-01 Feeding Kenji"]
  })
}

test "dating work before an entry doesn't get round it" {
  play(() => {
    garden = planted()
    _ = garden.kenji.send(Server.recording.record(garden.warned_work(garden.repotting)))
    too_close = garden.warned_work(garden.wiring, each("2027-02-28", "2027-02-16"))
    expect garden.yui.send(Server.recording.record(too_close)) fails e
      and e.message.contains("which would fall in the rest after this job")
    _ = garden.yui.send(Server.recording.record(garden.warned_work(garden.wiring, "2027-02-15")))
    expect garden.journal() == ["2027-03-01 Repotting Kenji", "2027-02-15 Wiring Yui"]
  })
}

test "a mistyped year and a stranger are refused" {
  play(() => {
    garden = planted()
    mistyped = garden.warned_work(garden.wiring, each("0027-02-01", "9999-12-31"))
    expect garden.yui.send(Server.recording.record(mistyped)) fails e and e.field == "day"
    expect anonymous().send(Server.recording.record(garden.warned_work(garden.wiring))) fails e
      and e.kind is :signed_out
  })
}

test "nothing is recorded for a job or a tree that the owner has since put aside" {
  play(() => {
    garden = planted()
    garden.skip([garden.wiring])
    expect garden.yui.send(Server.recording.record(garden.warned_work(garden.wiring))) fails e
      and e.message == "The owner has said that Old Pine never needs Wiring."

    garden.set_retired(garden.pruning, true)
    expect garden.yui.send(Server.recording.record(garden.warned_work(garden.pruning))) fails e
      and e.message == "The owner has retired Pruning."

    garden.set_archived(garden.pine, true)
    expect garden.yui.send(Server.recording.record(garden.warned_work(garden.feeding))) fails e
      and e.message == "The owner has archived Old Pine."
  })
}

test "shortening a job's rest doesn't end one that has begun" {
  play(() => {
    garden = planted()
    _ = garden.kenji.send(
      Server.recording.record(garden.warned_work(garden.repotting, "2027-02-20"))
    )
    garden.change_job(garden.repotting, job => job.rest_days = 1)
    expect garden.yui.send(Server.recording.record(garden.warned_work(garden.pruning))) fails e
      and e.message.contains("rests until March 22, 2027")
  })
}

test "an entry is saved once, and its rest outlasts a crash" {
  play(() => {
    garden = planted()
    same_call = garden.kenji.with_header("idempotency-key", "first-entry")
    repotting = Server.recording.record(garden.warned_work(garden.repotting))
    _ = simulate(() => same_call.post_call(repotting))
    _ = same_call.send(repotting)
    kill()
    start([])
    expect garden.yui.send(repotting) fails e and e.kind is :forbidden
    expect garden.journal() == ["2027-03-01 Repotting Kenji"]
  })
}

test "today's work is dated by the clock in Saitama when it arrives" {
  play(() => {
    garden = planted()
    feeding = Server.recording.record_today(garden.pine, garden.feeding, Map())
    wait(5h + 50m)
    _ = garden.kenji.send(feeding)
    wait(10m)
    _ = garden.yui.send(feeding)
    expect garden.journal() == ["2027-03-02 Feeding Yui", "2027-03-01 Feeding Kenji"]
  })
}

test "of three people who tick off a job with a rest at once, exactly one succeeds" {
  play(() => {
    garden = planted()
    people = [garden.kenji, garden.yui, garden.owner]
    call = Server.recording.record_today(garden.pine, garden.repotting, Map())
    simulate(only: [], () => {
      replies = tasks.map_index(people.size, i => people[i].post_call(call))
      expect replies.map(reply => reply.status()).sorted() == [200, 403, 403]
      expect garden.standings() == [:ordinary]
    })
  })
}

// ## During a rest

test "only the owner can approve work during a rest, and even she has to say so" {
  play(() => {
    garden = planted()
    _ = garden.kenji.send(Server.recording.record(garden.warned_work(garden.repotting)))
    approving = Server.recording.record_in_rest(garden.warned_work(garden.pruning), Seen.of([1]))
    for person in [garden.kenji, garden.yui, invited("Mori", :teacher).0] {
      expect person.send(approving) fails e
        and e.message == "Only the owner can approve work during a rest."
    }

    expect garden.owner.send(Server.recording.record(garden.warned_work(garden.pruning))) fails e
      and e.kind is :forbidden
    _ = garden.owner.send(approving)
    expect garden.standings() == [:approved, :ordinary]
  })
}

test "the owner can't approve a rest that she hasn't seen" {
  play(() => {
    garden = planted()
    _ = garden.kenji.send(Server.recording.record(garden.warned_work(garden.repotting)))
    _ = garden.yui.send(Server.recording.report(garden.warned_work(garden.wiring)))
    approving = Server.recording.record_in_rest(garden.warned_work(garden.pruning), Seen.of([1]))
    expect garden.owner.send(approving) fails e and e.message.contains("rests have just changed")
    expect garden.journal().size == 2
  })
}

test "reported work waits for the owner, and its rest counts whatever she answers" {
  play(() => {
    (garden, is_approved) = (planted(), each(true, false))
    _ = garden.kenji.send(Server.recording.record(garden.warned_work(garden.wiring)))
    _ = garden.yui.send(Server.recording.report(garden.warned_work(garden.pruning)))
    expect garden.standings() == [:waiting, :ordinary]
    expect garden.yui.send(Server.plans.of_tree(garden.pine)).jobs[1].earliest == on("2027-04-01")

    answer = Server.recording.answer_report(garden.pine, 2, is_approved)
    expect garden.yui.send(answer) fails e and e.kind is :forbidden
    garden.owner.send(answer)
    expect garden.standings()[0] == if is_approved { :approved } else { :not_approved }
    expect garden.yui.send(Server.plans.of_tree(garden.pine)).jobs[1].earliest == on("2027-04-01")
    expect garden.owner.send(answer) fails e
      and e.message == "That isn't waiting for an answer any more."
  })
}

test "a longer rest isn't cut short by approved work with a shorter one" {
  play(() => {
    garden = planted()
    _ = garden.kenji.send(Server.recording.record(garden.warned_work(garden.pruning, "2027-02-27")))
    _ = garden.owner.send(
      Server.recording.record_in_rest(garden.warned_work(garden.wiring), Seen.of([1]))
    )
    plan = garden.yui.send(Server.plans.of_tree(garden.pine))
    expect plan.jobs[0].earliest == on("2027-03-30") and plan.rest?.job == "Pruning"
  })
}
