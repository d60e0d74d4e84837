import test_tabs { css }
import server/scenarios { checkpoint }
import ./helpers { days_later, mail_to, on, planted }
import ./main { play }
import ./outlook
import ./recording
import ./requests

with scenarios

test "a job that isn't due this season can't miss it" {
  play(() => {
    garden = planted()
    (pine, repotting) = (garden.pine, garden.repotting)
    garden.want(repotting, :years(3))
    pushed: List<Text> = ["Repotting to 2028-02-01"]
    expect garden.date(pine, repotting) == "2027-03-01"
    expect garden.warnings(pine, garden.pruning) == pushed

    _ = garden.kenji.send(Server.recording.record(garden.warned_work(repotting, "2025-03-25")))
    expect garden.date(pine, repotting) == "2028-02-01"
    expect garden.warnings(pine, garden.pruning).is_empty()
    expect garden.date(garden.maple, repotting) == "2027-03-01"

    garden.want(repotting, :years(2))
    expect garden.date(pine, repotting) == "2027-03-01"
    expect garden.warnings(pine, garden.pruning) == pushed
  })
}

test "years count from the start of the season that the work was in" {
  play(() => {
    garden = planted()
    garden.want(garden.wiring, :years(2))
    (day, date) = each(
      ("2026-02-28", "2027-11-01"),
      ("2026-12-05", "2028-11-01"),
      ("2027-02-10", "2028-11-01"),
      ("2026-03-05", "2028-11-01"),
    )

    _ = garden.kenji.send(Server.recording.record(garden.warned_work(garden.wiring, day)))
    expect garden.date(garden.pine, garden.wiring) == date
  })
}

test "the due day follows the job's months as they are now" {
  play(() => {
    garden = planted()
    garden.want(garden.wiring, :years(2))
    _ = garden.kenji.send(Server.recording.record(garden.warned_work(garden.wiring, "2027-02-10")))
    garden.change_job(garden.wiring, job => job.months = [1, 2, 3, 4, 5, 6, 7, 8, 9, 10, 11, 12])
    expect garden.date(garden.pine, garden.wiring) == "2029-02-01"
  })
}

test "days count from the latest-dated entry, and a rest may end later still" {
  play(() => {
    garden = planted()
    garden.want(garden.feeding, :days(21))
    for (day, date) in [
      ("2027-02-08", "2027-03-01"),
      ("2027-02-20", "2027-03-13"),
      ("2027-02-10", "2027-03-13"),
    ] {
      _ = garden.kenji.send(Server.recording.record(garden.warned_work(garden.feeding, day)))
      expect garden.date(garden.pine, garden.feeding) == date
    }

    _ = garden.kenji.send(Server.recording.record(garden.warned_work(garden.repotting)))
    expect garden.date(garden.pine, garden.feeding) == "2027-03-31"
  })
}

test "a job that's due on its season's last day can miss it, and one that's due later can't" {
  play(() => {
    garden = days_later(planted(), 101)  // June 10
    garden.want(garden.feeding, :days(21))
    _ = garden.kenji.send(Server.recording.record(garden.warned_work(garden.feeding, "2027-06-09")))
    expect garden.date(garden.pine, garden.feeding) == "2027-06-30"
    expect garden.warnings(garden.pine, garden.pruning) == ["Feeding to 2027-09-01"]

    _ = garden.kenji.send(Server.recording.record(garden.warned_work(garden.feeding, "2027-06-10")))
    expect garden.date(garden.pine, garden.feeding) == "2027-09-01"
    expect garden.warnings(garden.pine, garden.pruning).is_empty()
  })
}

test "work is too soon from the day of the last entry until the day before it's due" {
  play(() => {
    garden = planted()
    garden.want(garden.feeding, :days(5))
    for day in ["2027-02-10", "2027-02-20", "2027-02-26"] {
      _ = garden.kenji.send(Server.recording.record(garden.warned_work(garden.feeding, day)))
    }

    garden.kenji.send(Server.recording.cross_out(garden.pine, 3))
    for (day, warning) in [
      ("2027-02-09", ""),
      ("2027-02-10", "2027-02-10 2027-02-15"),
      ("2027-02-14", "2027-02-10 2027-02-15"),
      ("2027-02-15", ""),
      ("2027-02-24", "2027-02-20 2027-02-25"),
      ("2027-02-27", ""),
    ] {
      found = garden.yui.send(Server.outlook.of_work(garden.pine, garden.feeding, on(day))).too_soon
      expect (found.map(it => "{it.last_done} {it.due}") else "") == warning
    }
  })
}

// ## Through the page

test "a row says that its job isn't due, just when that makes its date later" with test_tabs {
  play(() => {
    garden = planted()
    garden.want(garden.repotting, :years(3))
    garden.want(garden.wiring, :years(2))
    garden.want(garden.feeding, :days(21))
    for (job_id, day) in [
      (garden.repotting, "2025-03-25"),
      (garden.wiring, "2026-02-28"),
      (garden.feeding, "2027-02-20"),
    ] {
      _ = garden.kenji.send(Server.recording.record(garden.warned_work(job_id, day)))
    }

    tab = garden.yui.open_tab("/trees/{garden.pine}")
    expect tab.texts(css(".job-row:nth-child(2) .what small")) == [
      "Feb–Mar · 30-day rest",
      "Every 3 years",
      "Last done Mar 25, 2025",
      "Due again Feb 1, 2028",
    ]
    expect tab.texts(css(".job-row:nth-child(3) .what small"))
      == ["Mar–May · 31-day rest", "Any time"]
    expect tab.texts(css(".when strong")) == ["Feb 1, 2028", "Today", "Nov 1, 2027", "Mar 13, 2027"]
    expect tab.texts(css(".when small"))
      == ["Not due yet", "Season ends May 31", "When its season opens", "Not due yet"]
    expect tab.count(css(".delays li")) == 0

    _ = garden.kenji.send(Server.recording.record(garden.warned_work(garden.pruning)))
    tab.reload()
    expect tab.texts(css(".when small")) == [
      "When its season opens",
      "When the rest ends",
      "When its season opens",
      "When the rest ends",
    ]
  })
}

// The strip has 14 months from March, so each is 7.14% of it.
test "the strip draws the wait until a job is due apart from the rest" with test_tabs {
  play(() => {
    garden = planted()
    (years, width) = each((1, "78.6%"), (4, "100%"))
    garden.want(garden.repotting, :years(years))
    _ = garden.kenji.send(Server.recording.record(garden.warned_work(garden.repotting)))
    tab = garden.yui.open_tab("/trees/{garden.pine}")
    repotting = ".job-row:nth-child(2) .timeline"
    expect (tab.attribute(css("{repotting} .not-due"), "style") else "").contains("width: {width}")
    expect (tab.attribute(css("{repotting} .rest"), "style") else "").contains("width: 6.9%")
    expect tab.count(css(".timeline .not-due")) == 1
  })
}

test "the form and the card warn of work that's too soon, but nothing stops it" with test_tabs {
  play(() => {
    (garden, since) = (planted(), checkpoint())
    garden.want(garden.repotting, :years(3))
    _ = garden.kenji.send(
      Server.recording.record(garden.warned_work(garden.repotting, "2026-03-10"))
    )
    tab = garden.yui.open_tab("/trees/{garden.pine}")
    tab.click("Record Repotting")
    tab.type("Day", "2023-02-15")
    expect tab.count(css(".too-soon")) == 0
    tab.click("Record it")
    expect garden.journal().size == 2 and garden.date(garden.pine, garden.repotting) == "2029-02-01"

    tab.click("Record Repotting")
    expect tab.texts(css("dialog .too-soon")) == [
      "It's too soon for this job. It was last done on Mar 10, 2026, and is due on Feb 1, 2029.",
    ]
    tab.click("Record it")
    expect garden.standings() == [:ordinary, :ordinary, :ordinary]
    expect tab.count(css(".journal .badge")) == 0 and mail_to("owner", since).is_empty()
    expect garden.date(garden.pine, garden.repotting) == "2030-02-01"

    _ = garden.kenji.send(Server.requests.ask(garden.pine, garden.repotting, ""))
    owners_tab = garden.owner.open_tab("/approvals")
    warning =
      "It's too soon for this job. It was last done on Mar 1, 2027, and is due on Feb 1, 2030."
    expect owners_tab.texts(css(".approval .too-soon")) == [warning]
    owners_tab.click("Approve")
    expect owners_tab.texts(css(".approval :is(.badge, .too-soon)")) == ["Approved", warning]
  })
}
