import calls { Edit }
import tasks
import test_tabs { css }
import server/scenarios { Reply, wait }
import ./helpers { Garden, days_later, planted, race, repotted, yui_asks }
import ./inbox
import ./main { play }
import ./outlook
import ./people { invited }
import ./recording { Work }

with scenarios

fn approve_first_rest(garden: Garden, id: Str) {
  garden.owner.send(Server.requests.approve(id, Seen.of([1]), "Half strength."))
}

test "with the owner's leave, a helper can do that job once" {
  play(() => {
    garden = planted()
    (id, feeding) = (yui_asks(garden), Server.recording.record(garden.warned_work(garden.feeding)))
    expect garden.yui.send(feeding) fails e and e.kind is :forbidden
    approve_first_rest(garden, id)
    _ = garden.yui.send(feeding)
    expect garden.yui.send(feeding) fails e and e.kind is :forbidden
    expect garden.standings() == [:approved, :ordinary]
  })
}

test "leave isn't for another person, job, tree or earlier day" {
  play(() => {
    garden = planted()
    approve_first_rest(garden, yui_asks(garden))
    _ = garden.kenji.send(
      Server.recording.record(garden.on_maple(garden.warned_work(garden.repotting)))
    )
    expect garden.kenji.send(Server.recording.record(garden.warned_work(garden.feeding))) fails e
      and e.kind is :forbidden
    for work in [
      garden.warned_work(garden.pruning),
      garden.warned_work(garden.feeding, "2027-02-28"),
      garden.on_maple(garden.warned_work(garden.feeding)),
    ] {
      expect garden.yui.send(Server.recording.record(work)) fails e and e.kind is :forbidden
    }
  })
}

test "leave doesn't cover a rest that began after it was given" {
  play(() => {
    garden = planted()
    approve_first_rest(garden, yui_asks(garden))
    _ = garden.kenji.send(Server.recording.report(garden.warned_work(garden.wiring)))
    expect garden.yui.send(Server.recording.record(garden.warned_work(garden.feeding))) fails e
      and e.message.starts_with("Not saved. Kenji has just recorded Wiring")
  })
}

test "the owner can't give leave over a rest that began as she was deciding" {
  play(() => {
    garden = planted()
    id = yui_asks(garden)
    _ = garden.kenji.send(Server.recording.report(garden.warned_work(garden.wiring)))
    expect approve_first_rest(garden, id) fails e and e.message.starts_with("Not approved.")
    garden.owner.send(Server.requests.approve(id, Seen.of([1, 2]), ""))
    _ = garden.yui.send(Server.recording.record(garden.warned_work(garden.feeding)))
  })
}

test "nobody but the owner can answer, and nobody else can withdraw another's request" {
  play(() => {
    garden = planted()
    (id, teacher) = (yui_asks(garden), invited("Mori", :teacher).0)
    for person in [garden.yui, teacher] {
      expect person.send(Server.requests.approve(id, Seen.of([1]), "")) fails e
        and e.kind is :forbidden
      expect person.send(Server.requests.decline(id, "")) fails e and e.kind is :forbidden
    }

    expect teacher.send(Server.requests.withdraw(id)) fails e and e.kind is :forbidden
  })
}

test "a request that's declined or withdrawn gives no leave, and can't be approved late" {
  play(() => {
    garden = planted()
    id = yui_asks(garden)
    match each("declined", "withdrawn", "taken back") {
      "declined" => garden.owner.send(Server.requests.decline(id, "Wait a week."))
      "withdrawn" => garden.yui.send(Server.requests.withdraw(id))
      else => {
        approve_first_rest(garden, id)
        garden.owner.send(Server.requests.withdraw(id))
      }
    }

    expect approve_first_rest(garden, id) fails e
      and e.message == "That isn't waiting for an answer any more."
    expect garden.yui.send(Server.recording.record(garden.warned_work(garden.feeding))) fails e
      and e.kind is :forbidden
  })
}

test "there's no asking twice, about a rested tree, or by the owner" {
  play(() => {
    garden = planted()
    _ = yui_asks(garden)
    asking = Server.requests.ask(garden.pine, garden.feeding, "")
    expect garden.yui.send(asking) fails e and e.message.starts_with("You've already asked")
    expect garden.owner.send(asking) fails e and e.message.starts_with("You don't need to ask")
    expect garden.yui.send(Server.requests.ask(garden.maple, garden.feeding, "")) fails e
      and e.message == "This tree isn't resting, so the work needs no approval."
  })
}

test "a request lapses with its rest, and the next rest doesn't revive it" {
  play(() => {
    garden = planted()
    _ = garden.kenji.send(Server.recording.record(garden.warned_work(garden.wiring, "2027-02-16")))
    asking = Server.requests.ask(garden.pine, garden.feeding, "")
    id = garden.yui.send(asking)
    wait(6h)
    _ = garden.kenji.send(Server.recording.record(garden.warned_work(garden.pruning, "2027-03-02")))
    expect garden.owner.send(Server.requests.approve(id, Seen.of([2]), "")) fails e
      and e.message == "The rest that this was about has ended."
    _ = garden.yui.send(asking)
  })
}

// ## Work that the owner has put aside

// The owner stops the pine from being fed, in each of the ways that she can.
fn put_feeding_aside(garden: Garden) {
  match each("retired", "archived", "skipped") {
    "retired" => garden.set_retired(garden.feeding, true)
    "archived" => garden.set_archived(garden.pine, true)
    else => garden.skip([garden.feeding])
  }
}

test "the owner can't approve work that couldn't be recorded, but can still decline it" {
  play(() => {
    garden = planted()
    id = yui_asks(garden)
    put_feeding_aside(garden)
    expect approve_first_rest(garden, id) fails e and e.message.starts_with("The owner has ")
    garden.owner.send(Server.requests.decline(id, ""))
  })
}

test "a helper isn't told to go ahead with work that has been put aside since" with test_tabs {
  play(() => {
    garden = planted()
    approve_first_rest(garden, yui_asks(garden))
    put_feeding_aside(garden)
    tab = garden.yui.open_tab("/approvals")
    expect not tab.has_text(css(".approval"), "Go ahead") and tab.count(css("nav .count")) == 0
  })
}

test "leave that's on hold is good again if its job is brought back, unless it was taken back"
    with test_tabs {
  play(() => {
    (garden, is_taken_back) = (planted(), each(false, true))
    approve_first_rest(garden, yui_asks(garden))
    garden.set_retired(garden.feeding, true)
    tab = garden.owner.open_tab("/approvals")
    expect tab.texts(css("main .badge")) == ["On hold"]
    if is_taken_back { tab.click("Take back my approval") }
    garden.set_retired(garden.feeding, false)
    expect stages(garden) == [if is_taken_back { :withdrawn } else { :approved }]
  })
}

// ## Recording late

// The stage of each request, with the open ones first.
fn stages(garden: Garden) -> List<Stage> {
  listed = garden.owner.send(Server.inbox.contents())
  listed.open.map(it => it.request.stage) + listed.closed.map(it => it.stage)
}

// Checks that Yui's leave doesn't let her record this work, and that she can report it instead.
fn expect_only_a_report(garden: Garden, work: Work) {
  expect garden.yui.send(Server.recording.record(work)) fails e and e.kind is :forbidden
  expect garden.yui.send(Server.outlook.of_work(work.tree_id, work.job_id, work.day)).hurdle
    is :owners_approval
  _ = garden.yui.send(Server.recording.report(work))
  expect garden.standings().has(:waiting) and not stages(garden).has(:done)
}

test "work can be recorded late for as long as its leave is listed as approved" {
  play(() => {
    var garden = repotted()
    garden.give_leave(garden.yui, garden.pruning)
    garden = days_later(garden, 29)
    expect stages(garden) == [:approved]
    day = each("2027-03-01", "2027-03-30")
    _ = garden.yui.send(Server.recording.record(garden.warned_work(garden.pruning, day)))
    expect garden.standings() == [:approved, :ordinary] and stages(garden) == [:done]
  })
}

test "leave that has lapsed can't be used, even for a day on which it was good" {
  play(() => {
    var garden = repotted()
    garden.give_leave(garden.yui, garden.pruning)
    garden = days_later(garden, 30)
    expect stages(garden) == [:lapsed]
    expect_only_a_report(garden, garden.warned_work(garden.pruning, "2027-03-30"))
  })
}

test "leave lapses early if the longest of its rests is crossed out" {
  play(() => {
    var garden = planted()
    _ = garden.kenji.send(Server.recording.record(garden.warned_work(garden.wiring)))
    _ = garden.owner.send(
      Server.recording.record_in_rest(garden.warned_work(garden.pruning), Seen.of([1]))
    )
    id = garden.yui.send(Server.requests.ask(garden.pine, garden.feeding, ""))
    garden.owner.send(Server.requests.approve(id, Seen.of([1, 2]), ""))
    garden.owner.send(Server.recording.cross_out(garden.pine, 2))
    garden = days_later(garden, 14)
    expect stages(garden) == [:lapsed]
    expect_only_a_report(garden, garden.warned_work(garden.feeding, "2027-03-14"))
  })
}

test "leave that's no longer approved can't be used for a day before the new rest" {
  play(() => {
    var garden = repotted()
    garden.give_leave(garden.yui, garden.feeding)
    garden = days_later(garden, 1)
    wiring = garden.warned_work(garden.wiring, "2027-03-02")
    _ = garden.owner.send(Server.recording.record_in_rest(wiring, Seen.of([1])))
    expect stages(garden) == [:overtaken]
    expect_only_a_report(garden, garden.warned_work(garden.feeding, "2027-03-01"))
  })
}

test "leave that's no longer approved doesn't come back after the owner has said no" {
  play(() => {
    var garden = repotted()
    garden.give_leave(garden.yui, garden.pruning)
    _ = garden.yui.send(Server.recording.report(garden.warned_work(garden.wiring)))
    id = garden.yui.send(Server.requests.ask(garden.pine, garden.pruning, ""))
    garden.owner.send(Server.requests.decline(id, "Not now that it's been wired."))
    expect stages(garden) == [:overtaken, :declined]

    day = each("2027-03-15", "2027-03-01")
    if day == "2027-03-15" {
      garden = days_later(garden, 14)
    } else {
      garden.yui.send(Server.recording.cross_out(garden.pine, 2))
    }

    expect stages(garden) == [:overtaken, :declined]
    expect_only_a_report(garden, garden.warned_work(garden.pruning, day))
  })
}

test "an entry that was crossed out before leave was given doesn't end it" {
  play(() => {
    garden = planted()
    id = yui_asks(garden)
    _ = garden.kenji.send(Server.recording.report(garden.warned_work(garden.wiring)))
    garden.kenji.send(Server.recording.cross_out(garden.pine, 2))
    approve_first_rest(garden, id)
    expect stages(garden) == [:approved]
  })
}

// ## At the same moment

test "leave that's used twice at once is good for one entry" {
  play(() => {
    garden = planted()
    approve_first_rest(garden, yui_asks(garden))
    feeding = Server.recording.record(garden.warned_work(garden.feeding))
    simulate(only: [], () => {
      statuses = race(() => garden.yui.post_call(feeding), () => garden.yui.post_call(feeding))
      expect statuses.sorted() == [200, 403] and garden.standings() == [:approved, :ordinary]
    })
  })
}

test "leave that's taken back as it's used is either used or taken back" {
  play(() => {
    garden = planted()
    id = yui_asks(garden)
    approve_first_rest(garden, id)
    feeding = Server.recording.record(garden.warned_work(garden.feeding))
    simulate(only: [], () => {
      statuses = race(
        () => garden.yui.post_call(feeding),
        () => garden.owner.post_call(Server.requests.withdraw(id)),
      )
      outcome = (statuses, stages(garden), garden.journal().size)
      expect outcome == ([200, 403], [:done], 2) or outcome == ([403, 200], [:withdrawn], 1)
    })
  })
}

test "leave that's given as a new rest begins never covers that rest" {
  play(() => {
    garden = planted()
    approving = Server.requests.approve(yui_asks(garden), Seen.of([1]), "")
    reporting = Server.recording.report(garden.warned_work(garden.wiring))
    simulate(only: [], () => {
      statuses =
        race(() => garden.owner.post_call(approving), () => garden.kenji.post_call(reporting))
      outcome = (statuses, stages(garden))
      expect outcome == ([200, 200], [:overtaken]) or outcome == ([400, 200], [:waiting])
      expect garden.yui.send(Server.recording.record(garden.warned_work(garden.feeding))) fails e
        and e.kind is :forbidden
    })
  })
}
