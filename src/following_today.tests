// The Record form's Day, as the days go by.
import test_tabs { BrowserTab, css }
import server/scenarios { wait }
import ./helpers { misted, on }
import ./main { play }
import ./tab_helpers { regain_signal, sleep_for }

with scenarios
with test_tabs

test "an untouched Day catches up with today, and so do its warnings" {
  set_time_limit(2m)
  play(() => {
    (garden, is_left_open) = (misted(), each(false, true))
    tab = garden.kenji.open_tab("/trees/{garden.pine}")
    if is_left_open { tab.click("Record Repotting") }
    sleep_for(tab, 72h)
    if not is_left_open { tab.click("Record Repotting") }
    regain_signal(tab)
    expect tab.value("Day") == "2027-03-04"
    expect tab.texts(css(".consequences :is(li, p)")) == ["Afterward the tree rests until Apr 3."]
    tab.click("Record it")
    expect garden.journal() == ["2027-03-04 Repotting Kenji"]
    expect garden.resting_until() == on("2027-04-03")
  })
}

test "a day that someone chose stays, even if it was today" {
  set_time_limit(2m)
  play(() => {
    garden = misted()
    (day, rest_end) = each(("2027-02-27", "2027-03-29"), ("2027-03-01", "2027-03-31"))
    tab = garden.kenji.open_tab("/trees/{garden.pine}")
    tab.click("Record Repotting")
    tab.type("Day", "2027-02-01")
    tab.type("Day", day)
    sleep_for(tab, 72h)
    regain_signal(tab)
    expect tab.value("Day") == day
    tab.click("Record it")
    expect garden.resting_until() == on(rest_end)
  })
}

test "an untouched Day that's out of date when it arrives saves nothing, and keeps the note" {
  play(() => {
    garden = misted()
    wait(6h - 10s)
    tab = garden.kenji.open_tab("/trees/{garden.pine}")
    tab.click("Record Repotting")
    tab.type("Note", "Akadama")
    tab.set_network(:offline)
    wait(15s)
    tab.click("Record it")
    regain_signal(tab)
    expect garden.journal().is_empty()
    expect tab.has_text(
      css("dialog"),
      "Not saved. The day has changed, and it's now March 2, 2027.",
    )
    expect tab.value("Day") == "2027-03-02" and tab.value("Note") == "Akadama"
    tab.click("Record it")
    expect garden.journal() == ["2027-03-02 Repotting Kenji"]
    expect garden.resting_until() == on("2027-04-01")
  })
}
