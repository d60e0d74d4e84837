// Pressing Done or the Record form's button again, after a try that got no answer.
import test_tabs { BrowserTab, css }
import server/scenarios { move_clock, wait }
import ./helpers { Garden, misted, on }
import ./main { play }
import ./recording
import ./tab_helpers { messages, regain_signal, sleep_for }
import ./plans

with scenarios
with test_tabs

const pine_misting = "Done: Misting on Old Pine"
const pine_repotting = "Done: Repotting on Old Pine"

// The press is saved, but every reply is lost. Then the signal comes back.
fn press_unanswered(tab: BrowserTab, button: Str) {
  tab.set_network(:lost_reply(1_000))
  tab.click(button)
  wait(1m)
  tab.set_network(:ok)
  wait(1m)
}

fn press(tab: BrowserTab, button: Str) {
  tab.click(button)
  wait(2s)
}

fn is_told(tab: BrowserTab, words: Str) -> Bool { messages(tab).any(it => it.contains(words)) }

test "another tap on the same day adds no entry" {
  play(() => {
    garden = misted()
    tab = garden.kenji.open_tab("/")
    press_unanswered(tab, pine_misting)
    if each(false, true) { press(tab, "Done: Misting on Momiji") }
    press(tab, pine_misting)
    expect garden.journal() == ["2027-03-01 Misting Kenji"]
  })
}

test "a tap on the next day isn't taken for yesterday's" {
  play(() => {
    garden = misted()
    tab = garden.kenji.open_tab("/")
    press_unanswered(tab, pine_misting)
    if each(false, true) { press(tab, "Done: Misting on Momiji") }
    tab.hide()
    wait(14h)
    tab.show()
    press(tab, pine_misting)
    expect is_told(tab, "Misting on Old Pine wasn't saved.") and not is_told(tab, "Recorded")
    press(tab, pine_misting)
    expect messages(tab) == ["Recorded Misting on Old Pine."]
    expect garden.journal() == ["2027-03-02 Misting Kenji", "2027-03-01 Misting Kenji"]
  })
}

test "nor is it if the button is still waiting for yesterday's answer" {
  play(() => {
    garden = misted()
    tab = garden.kenji.open_tab("/")
    tab.set_network(:lost_reply(1_000))
    tab.click(pine_misting)
    sleep_for(tab, 14h)
    expect tab.attribute(pine_misting, "aria-busy") == "true"
    tab.click(pine_misting)
    tab.set_network(:ok)
    wait(5s)
    expect messages(tab) == [
      "Misting on Old Pine wasn't saved. The entry from your earlier try is for March 1, 2027, and the day has changed. Try again to make a new one.",
    ]
    press(tab, pine_misting)
    expect garden.journal() == ["2027-03-02 Misting Kenji", "2027-03-01 Misting Kenji"]
  })
}

test "a tap isn't taken for one that has been crossed out" {
  play(() => {
    garden = misted()
    tab = garden.kenji.open_tab("/")
    press_unanswered(tab, pine_repotting)
    garden.owner.send(Server.recording.cross_out(garden.pine, 1))
    wait(1m)
    press(tab, pine_repotting)
    expect is_told(tab, "Repotting on Old Pine wasn't saved.") and not is_told(tab, "Recorded")
    expect tab.texts(css("#notices")).all(it => it.is_blank())
    press(tab, pine_repotting)
    expect garden.entries(garden.pine).map(it => it.crossed_out_by) == [none, "Haruko"]
    expect garden.resting_until() == on("2027-03-31")
  })
}

test "nor is a press in the form, which keeps its note" {
  play(() => {
    garden = misted()
    tab = garden.kenji.open_tab("/trees/{garden.pine}")
    tab.click("Record Repotting")
    tab.type("Note", "Akadama")
    press_unanswered(tab, "Record it")
    garden.owner.send(Server.recording.cross_out(garden.pine, 1))
    wait(1m)
    press(tab, "Record it")
    expect messages(tab).is_empty() and tab.has_text(css("dialog"), "Not saved.")
    press(tab, "Record it")
    expect garden.entries(garden.pine).map(it => (it.note, it.crossed_out_by))
      == [("Akadama", none), ("Akadama", "Haruko")]
    expect garden.resting_until() == on("2027-03-31")
  })
}

test "a press for a day that was chosen adds no entry, even on the next day" {
  play(() => {
    garden = misted()
    tab = garden.kenji.open_tab("/trees/{garden.pine}")
    tab.click("Record Misting")
    tab.type("Day", "2027-02-27")
    press_unanswered(tab, "Record it")
    sleep_for(tab, 14h)
    regain_signal(tab)
    press(tab, "Record it")
    expect tab.count(css("dialog")) == 0 and messages(tab) == ["The work has been recorded."]
    expect garden.journal() == ["2027-02-27 Misting Kenji"]
  })
}

// ## Whatever happens in between

table Way | button: Str                 | success: Str {
  done    | "Done: Misting on Old Pine" | "Recorded Misting on Old Pine."
  form    | "Record it"                 | "The work has been recorded."
  approve | "Approve and record"        | "The work has been approved and recorded."
  report  | "Report it"                 | "The work is in the journal, for the owner to review."
}

type Event = minutes | night | crossing_out | other_tap | reload
type Events = List<Event> where it.size <= 3

// Leaves the tab one press away from recording Misting on the pine.
fn get_ready(tab: BrowserTab, way: Way) {
  if way is :done { return }
  tab.click("Record Misting")
  if way is :approve { tab.click("I approve this work during the rest") }
  if way is :report { tab.click("It's already done, so report it to her") }
}

// The numbers of the pine's Mistings that are dated today and aren't crossed out.
fn todays(garden: Garden) -> List<Int> {
  today = garden.owner.send(Server.plans.of_garden()).today
  garden.entries(garden.pine)
    .filter(it => it.job == "Misting" and it.day == today and it.crossed_out_by is none)
    .map(it => it.number)
}

// With `is_stale`, the screen hears of nothing that happens before the next press.
test "a try adds nothing only while today's entry stands, and is never wrongly called recorded" (
  way: Way,
  is_first_saved: Bool,
  events: Events,
  is_stale: Bool,
  is_outage_long: Bool,
) {
  set_time_limit(5m)
  play(() => {
    garden = misted()
    if way is :approve | :report {
      _ = garden.yui.send(Server.recording.record(garden.warned_work(garden.repotting)))
    }

    person = if way is :approve { garden.owner } else { garden.kenji }
    tab = person.open_tab(if way is :done { "/" } else { "/trees/{garden.pine}" })
    get_ready(tab, way)
    tab.set_network(if is_first_saved { :lost_reply(1_000) } else { :lost_request(1_000) })
    tab.click(way.button)
    wait(1m)
    first = todays(garden).first()
    expect (first is not none) == is_first_saved and not is_told(tab, way.success)

    var is_crossed_out = false, is_reloaded = false
    for event in events {
      tab.set_network(if is_stale and event is not :other_tap | :reload { :offline } else { :ok })
      match event {
        :minutes => wait(5m)
        :night => {
          tab.hide()
          move_clock(14h)
          tab.show()
        }
        :crossing_out => if first is some(number) and not is_crossed_out {
          garden.owner.send(Server.recording.cross_out(garden.pine, number))
          is_crossed_out = true
        }
        :other_tap => if way is :done { press(tab, "Done: Misting on Momiji") }
        :reload => {
          tab.reload()
          get_ready(tab, way)
          is_reloaded = true
        }
      }

      wait(1m)
    }

    standing = todays(garden)
    tab.set_network(if is_stale { :offline } else { :ok })
    wait(1m)
    tab.click(way.button)
    if is_stale and is_outage_long { wait(1m) }
    tab.set_network(:ok)
    wait(4s)  // The form's message goes after five.
    if not standing.is_empty() {
      // A page that has been reloaded can't know that this is another try.
      if not is_reloaded { expect todays(garden) == standing }
      return
    }

    if todays(garden).is_empty() {
      expect not is_told(tab, way.success)
      expect is_told(tab, "wasn't saved.") or tab.is_visible(css(".form-error, .field-error"))
      expect not tab.screen().contains("may not have been saved")
      expect not tab.screen().contains("saved only once")
      press(tab, way.button)
    }

    expect todays(garden).size == 1 and is_told(tab, way.success)
  })
}
