// Pressing Done or the Record form's button again, after a try that got no answer.
import test_tabs { BrowserTab, css }
import server/scenarios { wait }
import ./helpers { Garden, misted, on }
import ./main { play }
import ./recording
import ./ticking_off { entries, messages }

with scenarios
with test_tabs

const pine_misting = "Done: Misting on Old Pine"
const pine_repotting = "Done: Repotting on Old Pine"

// The press is saved, but every reply is lost. Then the signal comes back.
fn press_unanswered(tab: BrowserTab, button: Str) {
  tab.set_network(:lost_reply(1_000))
  tab.click(button)
  wait(1m)
  tab.set_network(:ok)
  wait(1m)
}

fn press(tab: BrowserTab, button: Str) {
  tab.click(button)
  wait(2s)
}

fn is_told(tab: BrowserTab, words: Str) -> Bool { messages(tab).any(it => it.contains(words)) }

test "another tap on the same day adds no entry" {
  play(() => {
    garden = misted()
    tab = garden.kenji.open_tab("/")
    press_unanswered(tab, pine_misting)
    if each(false, true) { press(tab, "Done: Misting on Momiji") }
    press(tab, pine_misting)
    expect garden.journal() == ["2027-03-01 Misting Kenji"]
  })
}

test "a tap on the next day isn't taken for yesterday's" {
  play(() => {
    garden = misted()
    tab = garden.kenji.open_tab("/")
    press_unanswered(tab, pine_misting)
    if each(false, true) { press(tab, "Done: Misting on Momiji") }
    tab.hide()
    wait(14h)
    tab.show()
    press(tab, pine_misting)
    expect is_told(tab, "Misting on Old Pine wasn't saved.") and not is_told(tab, "Recorded")
    press(tab, pine_misting)
    expect messages(tab) == ["Recorded Misting on Old Pine."]
    expect garden.journal() == ["2027-03-02 Misting Kenji", "2027-03-01 Misting Kenji"]
  })
}

test "a tap isn't taken for one that has been crossed out" {
  play(() => {
    garden = misted()
    tab = garden.kenji.open_tab("/")
    press_unanswered(tab, pine_repotting)
    garden.owner.send(Server.recording.cross_out(garden.pine, 1))
    wait(1m)
    press(tab, pine_repotting)
    expect is_told(tab, "Repotting on Old Pine wasn't saved.") and not is_told(tab, "Recorded")
    press(tab, pine_repotting)
    expect entries(garden, garden.pine).map(it => it.crossed_out_by) == [none, "Haruko"]
    expect garden.rest_end() == on("2027-03-31")
  })
}

test "nor is a press in the form, which keeps its note" {
  play(() => {
    garden = misted()
    tab = garden.kenji.open_tab("/trees/{garden.pine}")
    tab.click("Record Repotting")
    tab.type("Note", "Akadama")
    press_unanswered(tab, "Record it")
    garden.owner.send(Server.recording.cross_out(garden.pine, 1))
    wait(1m)
    press(tab, "Record it")
    expect messages(tab).is_empty() and tab.has_text(css("dialog"), "Not saved.")
    press(tab, "Record it")
    expect entries(garden, garden.pine).map(it => (it.note, it.crossed_out_by))
      == [("Akadama", none), ("Akadama", "Haruko")]
    expect garden.rest_end() == on("2027-03-31")
  })
}
