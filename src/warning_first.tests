// Today's work that would cost another job its season.
import calls { Seen }
import test_tabs { BrowserTab, css }
import server/scenarios { checkpoint, wait }
import ./helpers { Garden, add_job, mail_to, misted, on }
import ./main { play }
import ./recording { Work }
import ./tab_helpers { messages, regain_signal }

with scenarios
with test_tabs

const pine_pruning = "Done: Pruning on Old Pine"
const card_warning = "Would make Repotting miss its season and wait until Feb 1, 2028"

const refusal = "This would make Repotting miss its season and wait until February 1, 2028. Try again if you mean to."

test "a card's warning gives the new date, and one tap then saves" {
  play(() => {
    garden = misted()
    tab = garden.kenji.open_tab("/")
    expect tab.texts(css(".tree-card:nth-child(1) .warning")) == [card_warning]
    tab.click(pine_pruning)
    expect garden.journal() == ["2027-03-01 Pruning Kenji"]
  })
}

test "a tap from yesterday's card costs no season until the card has warned of it" {
  play(() => {
    garden = misted()
    garden.change_job(garden.pruning, job => job.rest_days = 30)
    wait(6h - 10s)
    tab = garden.kenji.open_tab("/")
    tab.set_network(:offline)
    wait(15s)
    expect tab.count(css(".tree-card .warning")) == 0
    tab.click(pine_pruning)
    regain_signal(tab)
    expect garden.journal().is_empty()
    expect messages(tab) == ["Pruning on Old Pine wasn't saved. {refusal}"]
    expect tab.texts(css(".tree-card:nth-child(1) .warning")) == [card_warning]
    tab.click(pine_pruning)
    expect garden.journal() == ["2027-03-02 Pruning Kenji"]
  })
}

test "a rest that's lengthened while the form is being sent costs no season until it has warned" {
  play(() => {
    garden = misted()
    garden.change_job(garden.pruning, job => job.rest_days = 30)
    tab = garden.kenji.open_tab("/trees/{garden.pine}")
    tab.click("Record Pruning")
    expect tab.count(css("dialog .delays")) == 0
    tab.set_network(:late_request(1s))
    tab.click("Record it")
    garden.change_job(garden.pruning, job => job.rest_days = 31)
    wait(3s)
    expect garden.journal().is_empty() and tab.has_text(css("dialog"), "Not saved. {refusal}")
    expect tab.texts(css("dialog .delays li"))
      == ["This would push Repotting past its season and into next year, to Feb 1, 2028."]
    tab.click("Record it")
    expect garden.resting_until() == on("2027-04-01")
  })
}

// Kenji taps Done beside a Pruning that rests 30 days, and so costs no season. Before the tap
// arrives, the owner makes that 31, and then this happens.
fn prune_as_its_rest_grows(garden: Garden, meanwhile: fn()) -> BrowserTab {
  garden.change_job(garden.pruning, job => job.rest_days = 30)
  tab = garden.kenji.open_tab("/")
  tab.set_network(:late_request(1s))
  tab.click(pine_pruning)
  garden.change_job(garden.pruning, job => job.rest_days = 31)
  meanwhile()
  wait(3s)
  tab
}

test "one message names every season that a tap would cost" {
  play(() => {
    garden = misted()
    _ = add_job(garden.owner, "Grafting", [3], 0)
    tab = prune_as_its_rest_grows(garden, () => {})
    expect garden.journal().is_empty()
    expect messages(tab) == [
      "Pruning on Old Pine wasn't saved. This would make Repotting miss its season and wait until February 1, 2028, and Grafting miss its season and wait until March 1, 2028. Try again if you mean to.",
    ]
    regain_signal(tab)
    tab.click(pine_pruning)
    expect garden.journal() == ["2027-03-01 Pruning Kenji"]
    expect garden.resting_until() == on("2027-04-01")
  })
}

test "a tap that runs into a rest and would also cost a season is told only of the rest" {
  play(() => {
    garden = misted()
    repotting = Server.recording.record(garden.warned_work(garden.repotting))
    tab = prune_as_its_rest_grows(garden, () => _ = garden.yui.send(repotting))
    expect garden.journal() == ["2027-03-01 Repotting Yui"]
    expect messages(tab) == [
      "Pruning on Old Pine wasn't saved. Yui has just recorded Repotting for March 1, 2027, so the tree rests until March 31, 2027. Only the owner can approve work during a rest.",
    ]
  })
}

test "a tap from yesterday's card that costs no season is saved the first time" {
  play(() => {
    garden = misted()
    wait(6h - 10s)
    tab = garden.kenji.open_tab("/")
    tab.set_network(:offline)
    wait(15s)

    // The card already warns of what Pruning costs.
    job = each("Misting", "Pruning")
    tab.click("Done: {job} on Old Pine")
    regain_signal(tab)
    expect garden.journal() == ["2027-03-02 {job} Kenji"]
  })
}

test "a warning covers its own job's seasons up to the one that it gave, and no more" {
  play(() => {
    garden = misted()
    warned = Map.of(garden.plan(garden.pine, garden.pruning).delays, it => (it.job_id, it.to))

    // These rests end on April 1, on the last day of 2028's season, and the day after.
    (rest_days, is_saved) = each((31, true), (396, true), (397, false))
    garden.change_job(garden.pruning, job => job.rest_days = rest_days)
    reply =
      garden.kenji.post_call(Server.recording.record_today(garden.pine, garden.pruning, warned))
    expect (reply.status() == 200) == is_saved and garden.journal().is_empty() != is_saved
  })
}

test "work in a rest is warned of first too, and a refusal uses no leave and sends no mail" {
  play(() => {
    garden = misted()
    garden.change_job(garden.repotting, job => job.rest_days = 10)
    _ = garden.kenji.send(Server.recording.record(garden.warned_work(garden.repotting)))
    garden.give_leave(garden.yui, garden.pruning)
    (since, warned) = (checkpoint(), garden.warned_work(garden.pruning))
    unwarned = Work { ..warned, warned: Map() }
    (person, first, second) = each(
      (garden.yui, Server.recording.record(unwarned), Server.recording.record(warned)),
      (garden.kenji, Server.recording.report(unwarned), Server.recording.report(warned)),
      (
        garden.owner,
        Server.recording.record_in_rest(unwarned, Seen.of([1])),
        Server.recording.record_in_rest(warned, Seen.of([1])),
      ),
    )

    expect person.send(first) fails e and e.message == "Not saved. {refusal}"
    expect mail_to("owner", since).is_empty() and mail_to("yui", since).is_empty()
    expect person.send(second) == 2
  })
}
