import calls { Edit }
import test_tabs { css }
import server/scenarios { becomes_true, wait }
import ./helpers { Garden, add_job, planted }
import ./main { play }
import ./recording

with scenarios

fn dates(garden: Garden, tree_id: Str) -> List<Text> {
  garden.yui.send(Server.plans.of_tree(tree_id)).jobs
    .map(job => "{job.details.name} {job.earliest}")
}

fn warnings(garden: Garden) -> List<Text> {
  garden.yui.send(Server.plans.of_tree(garden.pine)).jobs.flat_map(job => {
    job.delays.map(delay => "{job.details.name} moves {delay.job} to {delay.to}")
  })
}

test "work on one tree moves all of its dates, and no other tree's" {
  play(() => {
    garden = planted()
    untouched: List<Text> = [
      "Repotting 2027-03-01",
      "Pruning 2027-03-01",
      "Wiring 2027-11-01",
      "Feeding 2027-03-01",
    ]
    expect dates(garden, garden.pine) == untouched

    _ = garden.kenji.send(Server.recording.record(garden.warned_work(garden.pruning)))
    expect dates(garden, garden.pine)
      == ["Repotting 2028-02-01", "Pruning 2027-04-01", "Wiring 2027-11-01", "Feeding 2027-04-01"]
    expect dates(garden, garden.maple) == untouched
  })
}

test "a warning appears on the first day that a rest would outlast another job's season" {
  play(() => {
    garden = planted()
    expect warnings(garden) == ["Pruning moves Repotting to 2028-02-01"]
    _ = add_job(garden.owner, "Grafting", [3], 0)
    expect not warnings(garden).has("Repotting moves Grafting to 2028-03-01")
    wait(6h)
    expect warnings(garden).has("Repotting moves Grafting to 2028-03-01")
  })
}

test "a job that's retired or skipped gets no date and no warning" {
  play(() => {
    garden = planted()
    garden.set_retired(garden.wiring, true)
    garden.skip([garden.repotting])
    expect dates(garden, garden.pine) == ["Pruning 2027-03-01", "Feeding 2027-03-01"]
    expect warnings(garden).is_empty()
  })
}

test "retiring a job doesn't end the rest that it began" {
  play(() => {
    garden = planted()
    _ = garden.kenji.send(Server.recording.record(garden.warned_work(garden.repotting)))
    garden.set_retired(garden.repotting, true)
    expect dates(garden, garden.pine)[0] == "Pruning 2027-03-31"
  })
}

// ## Through the page

test "the garden shows each tree's rest and dates, soonest first" with test_tabs {
  play(() => {
    garden = planted()
    _ = garden.kenji.send(Server.recording.record(garden.warned_work(garden.pruning, "2027-02-28")))
    garden.set_retired(garden.feeding, true)
    tab = garden.yui.open_tab("/")
    expect tab.is_visible("Monday, March 1, 2027 · 2 trees, 1 resting")
    expect tab.texts(css(".rest-status :is(strong, small)"))
      == ["Resting until Mar 31", "30 days left", "Rested and ready"]
    expect tab.attribute(css("progress"), "max") == "31"
    expect tab.attribute(css("progress"), "value") == "1"
    expect tab.texts(css(".next-jobs li > :first-child"))
      == ["Repotting", "Pruning", "Wiring", "Repotting", "Pruning", "Wiring"]
    expect tab.texts(css(".next-jobs .end"))
      == ["Mar 31", "Mar 31", "Nov 1", "Today", "Today", "Nov 1"]
    expect tab.count(css(".next-jobs .warning")) == 1
    expect tab.count(css(".tree-card:nth-child(2) li:nth-child(2) .warning")) == 1
  })
}

test "an open screen follows other people's entries, and the turn of the day" with test_tabs {
  play(() => {
    garden = planted()
    tab = garden.yui.open_tab("/")
    _ = garden.kenji.send(Server.recording.record(garden.warned_work(garden.wiring, "2027-02-16")))
    expect becomes_true(5s, () => tab.is_visible("1 day left"))
    tab.hide()
    wait(6h)
    tab.show()
    expect becomes_true(5s, () => tab.is_visible("Tuesday, March 2, 2027 · 2 trees, 0 resting"))
  })
}

test "a tree's screen gives every date and its reason, and warns of next year" with test_tabs {
  play(() => {
    garden = planted()
    tab = garden.yui.open_tab("/trees/{garden.pine}")
    expect tab.texts(css(".when strong")) == ["Today", "Today", "Nov 1, 2027", "Today"]
    expect tab.texts(css(".when small"))
      == ["Season ends Mar 31", "Season ends May 31", "When its season opens", "Season ends Jun 30"]
    expect tab.texts(css(".job-row:nth-child(3) .delays li")) == [
      "Doing this today would push Repotting past its season and into next year, to Feb 1, 2028.",
    ]
    expect tab.count(css(".delays li")) == 1

    _ = garden.kenji.send(Server.recording.record(garden.warned_work(garden.pruning)))
    tab.reload()
    expect tab.texts(css(".when strong"))
      == ["Feb 1, 2028", "Apr 1, 2027", "Nov 1, 2027", "Apr 1, 2027"]
    expect tab.texts(css(".when small"))[1] == "When the rest ends"
    expect tab.is_visible("After Pruning on Mar 1, by Kenji.") and tab.is_visible("Last done Mar 1")
    expect tab.count(css(".delays li")) == 0
  })
}

test "a job that slips to its autumn season isn't said to slip into next year" with test_tabs {
  play(() => {
    garden = planted()
    _ = add_job(garden.owner, "Grafting", [3, 9], 0)
    tab = garden.yui.open_tab("/trees/{garden.pine}")
    expect tab.texts(css(".delays li"))[1]
      == "Doing this today would push Grafting past its season, to Sep 1, 2027."
  })
}

// The strip has 14 months from March, so each is 7.14% of it.
test "the timeline draws the season, the rest and the date in their places" with test_tabs {
  play(() => {
    garden = planted()
    _ = garden.kenji.send(Server.recording.record(garden.warned_work(garden.pruning)))
    tab = garden.yui.open_tab("/trees/{garden.pine}")
    repotting = ".job-row:nth-child(2) .timeline"
    for position in 1..=14 {
      is_in_season = tab.count(css("{repotting} .suits:nth-child({position})")) == 1
      expect is_in_season == [1, 12, 13].has(position)
    }

    expect (tab.attribute(css("{repotting} .rest"), "style") else "").contains("width: 7.1%")
    expect (tab.attribute(css("{repotting} .earliest"), "style") else "").contains("left: 78.6%")
  })
}

test "the timeline places a date within its month, and only a job that delays is marked"
    with test_tabs {
  play(() => {
    garden = planted()
    _ = garden.kenji.send(Server.recording.record(garden.warned_work(garden.wiring)))
    tab = garden.yui.open_tab("/")
    expect tab.count(css(".next-jobs .warning")) == 1

    // The rest ends on March 15, which is 14 days into a month of 31.
    tab.click("Old Pine")
    expect (tab.attribute(css(".job-row:nth-child(2) .earliest"), "style") else "").contains(
      "left: 3.2%"
    )
  })
}

test "the schedule lists every tree's jobs, the most pressing first" with test_tabs {
  play(() => {
    garden = planted()
    garden.set_retired(garden.wiring, true)
    _ = garden.kenji.send(Server.recording.record(garden.warned_work(garden.pruning)))
    tab = garden.yui.open_tab("/schedule")
    expect tab.texts(css("tbody td")).chunks(6).map(cells => cells.join("|")) == [
      "Momiji|Repotting|Today|Mar 31, 2027|Not yet|",
      "Momiji|Pruning|Today|May 31, 2027|Not yet|Repotting",
      "Momiji|Feeding|Today|Jun 30, 2027|Not yet|",
      "Old Pine|Pruning|Apr 1, 2027|May 31, 2027|Mar 1, 2027|",
      "Old Pine|Feeding|Apr 1, 2027|Jun 30, 2027|Not yet|",
      "Old Pine|Repotting|Feb 1, 2028|Mar 31, 2028|Not yet|",
    ]
  })
}
