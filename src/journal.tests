import calls { Edit }
import test_tabs { css }
import server/scenarios { wait }
import ./account
import ./helpers { misted, planted, race }
import ./main { play }
import ./plans
import ./recording

with scenarios

test "a helper undoes a slip, which ends its rest and stays readable" with test_tabs {
  play(() => {
    garden = planted()
    _ = garden.kenji.send(Server.recording.record(garden.warned_work(garden.repotting)))
    tab = garden.kenji.open_tab("/trees/{garden.pine}")
    expect tab.is_visible("Last done Mar 1")
    tab.click("Cross out Repotting on Mar 1, 2027")
    tab.click("Cross it out")
    expect tab.texts(css(".journal :is(strong, .badge, small)"))
      == ["Repotting", "Crossed out by Kenji", "Mar 1, 2027 · Kenji"]
    expect tab.is_visible("Rested and ready") and not tab.is_visible("Last done Mar 1")
    _ = garden.yui.send(Server.recording.record(garden.warned_work(garden.pruning)))
  })
}

test "a helper can't end someone else's rest, or their own after 15 minutes" {
  play(() => {
    garden = planted()
    _ = garden.kenji.send(Server.recording.record(garden.warned_work(garden.repotting)))
    (reading, crossing_out) =
      (Server.journal.of_tree(garden.pine), Server.recording.cross_out(garden.pine, 1))
    expect garden.yui.send(reading).may_cross_out.is_empty()
    expect garden.yui.send(crossing_out) fails e
      and e.message == "Only the owner can cross out someone else's entry."

    wait(14m)
    expect garden.kenji.send(reading).may_cross_out == [1]
    wait(61s)
    expect garden.kenji.send(reading).may_cross_out.is_empty()
    expect garden.kenji.send(crossing_out) fails e and e.message.starts_with("It's too late")

    garden.owner.send(crossing_out)
    expect garden.owner.send(crossing_out) fails e
      and e.message == "That entry has already been crossed out."
  })
}

test "once the owner has answered a report, only she can end its rest" {
  play(() => {
    garden = planted()
    _ = garden.kenji.send(Server.recording.record(garden.warned_work(garden.wiring)))
    _ = garden.yui.send(Server.recording.report(garden.warned_work(garden.pruning)))
    (reading, crossing_out) =
      (Server.journal.of_tree(garden.pine), Server.recording.cross_out(garden.pine, 2))
    expect garden.yui.send(reading).may_cross_out == [2]

    garden.owner.send(Server.recording.answer_report(garden.pine, 2, each(false, true)))
    expect garden.yui.send(crossing_out) fails e
      and e.message == "The owner has answered that entry, so only she can cross it out."
    expect garden.yui.send(reading).may_cross_out.is_empty()
    expect garden.yui.send(Server.plans.of_tree(garden.pine)).rest?.job == "Pruning"

    garden.owner.send(crossing_out)
    expect garden.yui.send(Server.plans.of_tree(garden.pine)).rest?.job == "Wiring"
  })
}

test "a report that its author has crossed out can't be answered" {
  play(() => {
    garden = planted()
    _ = garden.kenji.send(Server.recording.record(garden.warned_work(garden.wiring)))
    _ = garden.yui.send(Server.recording.report(garden.warned_work(garden.pruning)))
    garden.yui.send(Server.recording.cross_out(garden.pine, 2))
    expect garden.owner.send(Server.recording.answer_report(garden.pine, 2, false)) fails e
      and e.message == "That isn't waiting for an answer any more."
  })
}

test "a report that's crossed out as the owner refuses it is one or the other" {
  play(() => {
    garden = planted()
    _ = garden.kenji.send(Server.recording.record(garden.warned_work(garden.wiring)))
    _ = garden.yui.send(Server.recording.report(garden.warned_work(garden.pruning)))
    simulate(only: [], () => {
      statuses = race(
        () => garden.yui.post_call(Server.recording.cross_out(garden.pine, 2)),
        () => garden.owner.post_call(Server.recording.answer_report(garden.pine, 2, false)),
      )
      outcome = (
        statuses,
        garden.standings()[0],
        garden.yui.send(Server.plans.of_tree(garden.pine)).rest?.job else "",
      )
      expect outcome == ([200, 400], :waiting, "Wiring")
        or outcome == ([403, 200], :not_approved, "Pruning")
    })
  })
}

test "a tree's journal says how long each rest was, or when it will end" with test_tabs {
  play(() => {
    garden = planted()
    _ = garden.kenji.send(Server.recording.record(garden.warned_work(garden.repotting)))
    _ = garden.yui.send(Server.recording.record(garden.warned_work(garden.wiring, "2027-01-10")))
    _ = garden.yui.send(Server.recording.record(garden.warned_work(garden.feeding, "2026-10-01")))
    expect garden.yui.open_tab("/trees/{garden.pine}").texts(css(".journal small")) == [
      "Mar 1, 2027 · Kenji · resting until Mar 31",
      "Jan 10, 2027 · Yui · rested 14 days",
      "Recorded on Mar 1, 2027",
      "Oct 1, 2026 · Yui",
      "Recorded on Mar 1, 2027",
    ]
  })
}

test "both journals give the day in Saitama on which anyone's late entry was recorded"
    with test_tabs {
  play(() => {
    garden = planted()
    _ = garden.kenji.send(Server.recording.record(garden.warned_work(garden.feeding)))

    // It's just after midnight in Saitama, and still March 1 in UTC.
    wait(6h)
    _ = each(garden.yui, garden.owner)
      .send(Server.recording.record(garden.warned_work(garden.feeding)))
    _ = garden.yui.send(Server.recording.record(garden.warned_work(garden.wiring, "2027-03-02")))
    tab = garden.kenji.open_tab(each("/trees/{garden.pine}", "/journal"))
    expect tab.texts(css(".recorded-on")) == ["Recorded on Mar 2, 2027"]
  })
}

test "an entry shows its job's and its author's new names, and keeps its rest" with test_tabs {
  play(() => {
    garden = misted()
    _ = garden.kenji.send(Server.recording.record(garden.warned_work(garden.repotting)))
    _ = garden.kenji.send(Server.account.rename(Edit.of("Kenji", "Ken")))
    garden.change_job(garden.repotting, job => job.name = "Root work")
    tab = garden.yui.open_tab("/trees/{garden.pine}")
    expect tab.texts(css(".journal :is(strong, small)"))
      == ["Root work", "Mar 1, 2027 · Ken · resting until Mar 31"]
    expect tab.is_visible("Resting until Mar 31")
  })
}
