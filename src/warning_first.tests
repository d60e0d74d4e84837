// Today's work that would cost another job its season.
import test_tabs { css }
import server/scenarios { wait }
import ./following_today { regain_signal }
import ./helpers { misted, on }
import ./main { play }
import ./ticking_off { messages }

with scenarios
with test_tabs

const pine_pruning = "Done: Pruning on Old Pine"
const card_warning = "Would make Repotting miss its season and wait until Feb 1, 2028"

const refusal = "This would make Repotting miss its season and wait until February 1, 2028. Try again if you mean to."

test "a card's warning gives the new date, and one tap then saves" {
  play(() => {
    garden = misted()
    tab = garden.kenji.open_tab("/")
    expect tab.texts(css(".tree-card:nth-child(1) .warning")) == [card_warning]
    tab.click(pine_pruning)
    expect garden.journal() == ["2027-03-01 Pruning Kenji"]
  })
}

test "a tap from yesterday's card costs no season until the card has warned of it" {
  play(() => {
    garden = misted()
    garden.change_job(garden.pruning, job => job.rest_days = 30)
    wait(6h - 10s)
    tab = garden.kenji.open_tab("/")
    tab.set_network(:offline)
    wait(15s)
    expect tab.count(css(".tree-card .warning")) == 0
    tab.click(pine_pruning)
    regain_signal(tab)
    expect garden.journal().is_empty()
    expect messages(tab) == ["Pruning on Old Pine wasn't saved. {refusal}"]
    expect tab.texts(css(".tree-card:nth-child(1) .warning")) == [card_warning]
    tab.click(pine_pruning)
    expect garden.journal() == ["2027-03-02 Pruning Kenji"]
  })
}

test "a rest that's lengthened while the form is being sent costs no season until it has warned" {
  play(() => {
    garden = misted()
    garden.change_job(garden.pruning, job => job.rest_days = 30)
    tab = garden.kenji.open_tab("/trees/{garden.pine}")
    tab.click("Record Pruning")
    expect tab.count(css("dialog .delays")) == 0
    tab.set_network(:late_request(1s))
    tab.click("Record it")
    garden.change_job(garden.pruning, job => job.rest_days = 31)
    wait(3s)
    expect garden.journal().is_empty() and tab.has_text(css("dialog"), "Not saved. {refusal}")
    expect tab.texts(css("dialog .delays li"))
      == ["This would push Repotting past its season and into next year, to Feb 1, 2028."]
    tab.click("Record it")
    expect garden.rest_end() == on("2027-04-01")
  })
}
