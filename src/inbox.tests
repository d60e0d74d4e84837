import calls { Seen }
import test_tabs { css }
import server/scenarios { becomes_true, checkpoint, wait }
import ./helpers { mail_to, misted, planted, yui_asks }
import ./main { play }
import ./recording { Work }
import ./requests

with scenarios, test_tabs

test "a helper asks, the owner approves with a word, and the helper records the work" {
  play(() => {
    garden = planted()
    _ = garden.kenji.send(
      Server.recording.record(garden.warned_work(garden.repotting, "2027-02-20"))
    )
    yui = garden.yui.open_tab("/trees/{garden.pine}")
    yui.click("Record Pruning")
    yui.click("I haven't done it yet, so ask her first")
    yui.type("Why can't it wait?", "A branch has snapped.")
    yui.click("Ask the owner")
    expect yui.is_visible("Waiting for the owner") and not yui.is_visible("Approve")
    expect garden.journal().size == 1

    owner = garden.owner.open_tab("/approvals")
    expect owner.texts(css("nav .count")) == ["1"]
    expect owner.texts(css(".approval :is(h3, blockquote, li)")) == [
      "Pruning · Old Pine",
      "A branch has snapped.",
      "Kenji recorded Repotting for Feb 20, so the tree rests until Mar 22.",
      "Doing this today would push Repotting past its season and into next year, to Feb 1, 2028.",
    ]
    owner.type("Reply", "Only that branch.")
    owner.click("Approve")
    expect owner.count(css("nav .count")) == 0 and garden.kenji.send(Server.inbox.count()) == 0

    expect becomes_true(5s, () => yui.is_visible("The owner: Only that branch."))
    expect yui.texts(css("nav .count")) == ["1"]
    wait(1s)
    yui.click("Record Pruning")
    expect yui.is_visible("The owner has given you leave to do this.")
    yui.click("Record it")
    expect garden.standings() == [:approved, :ordinary]
    expect becomes_true(5s, () => owner.is_visible("Approved and done"))
  })
}

test "the owner declines a request, and the helper can read why" {
  play(() => {
    garden = planted()
    _ = yui_asks(garden)
    expect garden.yui.open_tab("/trees/{garden.maple}").count(css(".approval")) == 0
    owner = garden.owner.open_tab("/trees/{garden.pine}")
    owner.type("Reply", "New roots would burn.")
    owner.click("Decline")
    yui = garden.yui.open_tab("/approvals")
    expect yui.is_visible("Declined") and yui.is_visible("The owner: New roots would burn.")
  })
}

test "Approve is stopped once if a rest began while the owner was reading" {
  play(() => {
    garden = planted()
    _ = yui_asks(garden)
    owner = garden.owner.open_tab("/trees/{garden.pine}")
    _ = garden.kenji.send(Server.recording.report(garden.warned_work(garden.wiring)))
    wait(5s)
    approve = css("form button", text: "Approve")
    owner.click(approve)
    expect owner.is_visible("Waiting for the owner") and owner.has_text(css("body"), "changed")
    owner.click(approve)
    expect owner.is_visible("Take back my approval")
  })
}

test "a helper is told when a new rest overtakes their leave, or the old one is crossed out" {
  play(() => {
    garden = planted()
    garden.owner.send(Server.requests.approve(yui_asks(garden), Seen.of([1]), ""))
    _ = garden.kenji.send(Server.recording.report(garden.warned_work(garden.wiring)))
    yui = garden.yui.open_tab("/approvals")
    expect yui.texts(css("main .badge")) == ["Already done", "No longer approved"]
    for number in 1..=2 {
      garden.owner.send(Server.recording.cross_out(garden.pine, number))
    }

    expect becomes_true(5s, () => yui.texts(css("main .badge")) == ["The rest has ended"])
  })
}

test "a request whose rest is crossed out comes back with the next, and its leave ends with that" {
  play(() => {
    (garden, since) = (misted(), checkpoint())
    _ = garden.yui.send(Server.recording.record(garden.warned_work(garden.repotting)))
    _ = garden.kenji.send(Server.requests.ask(garden.pine, garden.pruning, ""))
    garden.owner.send(Server.recording.cross_out(garden.pine, 1))
    owner = garden.owner.open_tab("/approvals")
    expect owner.texts(css("main .badge")) == ["The rest has ended"]

    _ = garden.yui.send(Server.recording.record(garden.warned_work(garden.repotting, "2027-02-25")))
    owner.reload()
    expect owner.texts(css("main .badge")) == ["Waiting for the owner"]
    expect owner.texts(css(".clashes li"))
      == ["Yui recorded Repotting for Feb 25, so the tree rests until Mar 27."]
    owner.click("Approve")
    expect mail_to("kenji", since)
      == ["The owner has approved Pruning on Old Pine. Your leave is good through March 26, 2027."]
  })
}

test "Approvals lists the latest 30 closed requests, newest first" {
  play(() => {
    garden = misted()
    _ = garden.yui.send(Server.recording.record(garden.warned_work(garden.repotting)))
    for number in 1..=31 {
      id = garden.kenji.send(Server.requests.ask(garden.pine, garden.pruning, ""))
      garden.owner.send(Server.requests.decline(id, "{number}"))
    }

    expect garden.owner.open_tab("/approvals").texts(css(".journal .written"))
      == List.filled_by(30, i => "The owner: {31 - i}")
  })
}

test "the owner answers a report, which shows only the rests that came before it" {
  play(() => {
    garden = planted()
    _ = garden.kenji.send(Server.recording.record(garden.warned_work(garden.wiring)))
    _ = garden.yui.send(Server.recording.report(garden.warned_work(garden.pruning)))
    owner = garden.owner.open_tab("/approvals")
    expect owner.texts(css("nav .count")) == ["1"]
    expect owner.texts(css(".clashes li"))
      == ["Kenji recorded Wiring for Mar 1, so the tree rests until Mar 15."]
    (button, standing) =
      each(("Approve", journal.Standing.approved), ("Don't approve", journal.Standing.not_approved))
    owner.click(button)
    expect garden.standings()[0] == standing and owner.is_visible("Nothing is waiting")
  })
}

test "a tree's reports get cards ten at a time, and don't hide another tree's" {
  play(() => {
    garden = planted()
    wiring = garden.warned_work(garden.wiring)
    for _ in 0..13 { _ = garden.yui.send(Server.recording.report(wiring)) }
    for _ in 0..2 {
      _ = garden.kenji.send(Server.recording.report(garden.on_maple(wiring)))
    }

    owner = garden.owner.open_tab("/approvals")
    expect owner.texts(css(".approval h3 a")) == List.filled(10, Text("Old Pine")) + ["Momiji"]
    expect owner.texts(css("nav .count")) == ["13"]
    expect owner.is_visible("2 more reports will appear as these are answered.")

    garden.owner.send(Server.recording.answer_report(garden.pine, 2, true))
    expect garden.owner.send(Server.inbox.contents()).reports.map(it => it.entry.number)
      == [3, 4, 5, 6, 7, 8, 9, 10, 11, 12, 2]
  })
}
