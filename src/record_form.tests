// The Record form: what it says of a piece of work, and what its button then does.
import test_tabs { css }
import server/scenarios { becomes_true, wait }
import ./helpers { planted }
import ./main { play }
import ./recording

with scenarios, test_tabs

test "a helper is warned before they record, and then sees the entry and its rest" {
  play(() => {
    garden = planted()
    tab = garden.kenji.open_tab("/trees/{garden.pine}")
    expect tab.is_visible("No work has been recorded yet.")
    tab.click("Record Pruning")
    expect tab.texts(css(".consequences :is(li, p)")) == [
      "This would push Repotting past its season and into next year, to Feb 1, 2028.",
      "Afterward the tree rests until Apr 1.",
    ]

    tab.type("Day", "2027-02-20")
    expect tab.texts(css(".consequences :is(li, p)")) == [
      "February is out of season for this job, which suits Mar–May.",
      "Afterward the tree rests until Mar 23.",
    ]

    tab.type("Note", "Took off the low branch.")
    tab.click("Record it")
    expect tab.texts(css(".journal :is(strong, small, p)")) == [
      "Pruning",
      "Feb 20, 2027 · Kenji · resting until Mar 23",
      "Recorded on Mar 1, 2027",
      "Took off the low branch.",
    ]
    expect tab.is_visible("Resting until Mar 23") and tab.count(css("dialog")) == 0
  })
}

test "a day that can't be right is explained, and the note stays" {
  play(() => {
    garden = planted()
    tab = garden.kenji.open_tab("/trees/{garden.pine}")
    tab.click("Record Feeding")
    tab.type("Day", "2027-03-02")
    tab.type("Note", "Rapeseed cakes")
    expect tab.is_visible("That day hasn't come yet. Record work once it's done.")
    expect tab.is_disabled("Record it")
    tab.type("Day", "1027-03-01")
    tab.click("Record it")
    expect tab.is_visible("Check the year. That one is before 1900.")
    expect tab.value("Note") == "Rapeseed cakes" and garden.journal().is_empty()
  })
}

test "a helper whose entry is overtaken by another's is told, and nothing is saved" {
  play(() => {
    garden = planted()
    tab = garden.yui.open_tab("/trees/{garden.pine}")
    tab.click("Record Pruning")
    tab.set_network(:late_request(2s))
    tab.click("Record it")
    _ = garden.kenji.send(Server.recording.record(garden.warned_work(garden.repotting)))
    expect becomes_true(
      10s,
      () => tab.has_text(css("dialog"), "Not saved. Kenji has just recorded Repotting"),
    )
    expect becomes_true(
      10s,
      () => tab.texts(css("dialog .clashes li"))
        == ["Kenji recorded Repotting for Mar 1, so the tree rests until Mar 31."],
    )
    expect garden.journal() == ["2027-03-01 Repotting Kenji"]
  })
}

test "work is recorded once, whatever the network does" {
  play(() => {
    garden = planted()
    tab = garden.kenji.open_tab("/trees/{garden.pine}")
    tab.click(each("Record Feeding", "Record Repotting"))
    tab.set_network(each(:lost_request(1), :lost_reply(1), :repeat(5s)))
    tab.click("Record it")
    wait(45s)
    expect garden.journal().size == 1 and tab.count(css("dialog")) == 0
  })
}

// ## During a rest

test "the owner has to tick her approval, and tick again if another rest begins" {
  play(() => {
    garden = planted()
    _ = garden.kenji.send(Server.recording.record(garden.warned_work(garden.repotting)))
    tab = garden.owner.open_tab("/trees/{garden.pine}")
    tab.click("Record Feeding")
    expect tab.is_disabled("Record it")
    tab.click("I approve this work during the rest")

    _ = garden.yui.send(Server.recording.report(garden.warned_work(garden.wiring)))
    expect becomes_true(5s, () => tab.count(css("dialog .clashes li")) == 2)
    expect not tab.is_checked("I approve this work during the rest")
      and tab.is_disabled("Record it")
    wait(1s)
    tab.click("I approve this work during the rest")
    tab.click("Approve and record")
    expect tab.texts(css(".journal .badge"))
      == ["In a rest, approved", "In a rest, not yet approved"]
  })
}

test "a helper can't approve, but can report work that's already done" {
  play(() => {
    garden = planted()
    _ = garden.kenji.send(
      Server.recording.record(garden.warned_work(garden.repotting, "2027-02-20"))
    )
    tab = garden.yui.open_tab("/trees/{garden.pine}")
    tab.click("Record Pruning")
    expect tab.is_disabled("Record it")
      and not tab.is_visible("I approve this work during the rest")
    expect tab.is_visible("I haven't done it yet, so ask her first")
    tab.type("Day", "2027-02-27")
    expect not tab.is_visible("I haven't done it yet, so ask her first")
    tab.click("It's already done, so report it to her")
    tab.click("Report it")
    expect garden.standings() == [:waiting, :ordinary] and tab.is_visible("Resting until Mar 30")
  })
}

test "the form explains an earlier day whose rest would cover later work" {
  play(() => {
    garden = planted()
    _ = garden.kenji.send(Server.recording.record(garden.warned_work(garden.repotting)))
    tab = garden.yui.open_tab("/trees/{garden.pine}")
    tab.click("Record Wiring")
    tab.type("Day", "2027-02-25")
    expect tab.texts(css(".consequences :is(li, p)")) == [
      "Kenji recorded Repotting for Mar 1, which would fall in the rest after this job.",
      "Afterward the tree rests until Mar 31.",
    ]
  })
}

test "a helper who says that they haven't done the work doesn't record it by asking" {
  play(() => {
    garden = planted()
    _ = garden.kenji.send(Server.recording.record(garden.warned_work(garden.repotting)))
    tab = garden.yui.open_tab("/trees/{garden.pine}")
    tab.click("Record Pruning")
    tab.click("I haven't done it yet, so ask her first")
    tab.type("Why can't it wait?", "A branch has snapped.")

    garden.kenji.send(Server.recording.cross_out(garden.pine, 1))
    wait(5s)
    expect tab.is_disabled(css("dialog footer .primary"))
    expect tab.is_visible("There's no need to ask now. Record the work once it's done.")
    tab.click("It's done")
    tab.click("Record it")
    expect garden.journal()[0] == "2027-03-01 Pruning Yui"
  })
}

test "the form says that the owner will be told, just when the entry will be marked" {
  play(() => {
    garden = planted()
    _ = garden.kenji.send(Server.recording.record(garden.warned_work(garden.repotting)))
    (author, tree_id, is_marked) = each(
      (garden.yui, garden.pine, true),
      (garden.yui, garden.maple, false),
      (garden.owner, garden.pine, false),
    )

    tab = author.open_tab("/trees/{tree_id}")
    tab.click("Record Feeding")
    expect not tab.has_text(css("dialog"), "the owner will be told")
    tab.type("Day", "2027-02-28")
    expect tab.has_text(css("dialog"), "the owner will be told") == is_marked
    tab.click("Record it")
    expect tab.texts(css(".recorded-on")) == ["Recorded on Mar 1, 2027"]
    expect tab.is_visible("Recorded during a rest") == is_marked
  })
}
