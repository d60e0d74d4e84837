// The garden's Done button, through the page.
import calls { Edit }
import test_tabs { BrowserTab, css }
import server/scenarios { becomes_true, checkpoint, wait }
import ./helpers { Garden, add_job, days_later, mail_to, planted }
import ./main { play }
import ./own_settings { OwnSettings }
import ./people { invited }
import ./recording
import ./tab_helpers { messages }
import ./trees { TreeDetails }

with scenarios
with test_tabs

const pine_feeding = "Done: Feeding on Old Pine"
const pine_misting = "Done: Misting on Old Pine"
const maple_feeding = "Done: Feeding on Momiji"

// The pine's card is first, and the maple's second.
fn bench() -> Garden {
  garden = planted()
  garden.set_retired(garden.pruning, true)
  garden.want(garden.repotting, :years(3))
  garden.want(garden.feeding, :days(21))
  garden.add_misting()
  garden
}

fn rows(tab: BrowserTab, card: Int) -> List<Text> {
  tab.texts(css(".tree-card:nth-child({card}) li"))
}

test "everyone has Done beside just the jobs whose date is today" {
  play(() => {
    garden = bench()
    tab = each(garden.kenji, invited("Mori", :teacher).0, garden.owner).open_tab("/")
    for card in 1..=2 {
      expect rows(tab, card)
        == ["Repotting Today Done", "Feeding Today Done", "Misting Today Done", "Wiring Nov 1"]
    }

    expect tab.name_of(css(".tree-card:nth-child(2) li:nth-child(2) button")) == maple_feeding
    tab.click(maple_feeding)
    expect garden.entries(garden.maple).map(it => it.job) == ["Feeding"]
  })
}

test "Done records the job, and its message leads to where a slip is crossed out" {
  play(() => {
    garden = bench()
    tab = garden.kenji.open_tab("/")
    since = checkpoint()
    tab.click(pine_feeding)
    expect tab.address() == "/" and messages(tab) == ["Recorded Feeding on Old Pine."]
    expect rows(tab, 1)
      == ["Repotting Today Done", "Misting Today Done", "Feeding Mar 22", "Wiring Nov 1"]
    expect rows(tab, 2)[1] == "Feeding Today Done"
    expect garden.journal() == ["2027-03-01 Feeding Kenji"]
    expect garden.entries(garden.pine).map(it => (it.note, it.is_marked, it.standing))
      == [("", false, :ordinary)]
    expect garden.entries(garden.maple).is_empty()

    wait(2s)
    tab.click("Open the tree")
    expect tab.address() == "/trees/{garden.pine}"
    for name in ["owner", "Kenji", "Yui"] { expect mail_to(name, since).is_empty() }
    tab.click("Cross out Feeding on Mar 1, 2027")
    tab.click("Cross it out")
    tab.click("Garden")
    expect rows(tab, 1)[1] == "Feeding Today Done"
  })
}

test "a job with a rest takes every button off its card" {
  play(() => {
    garden = bench()
    tab = garden.yui.open_tab("/")
    tab.click("Done: Repotting on Momiji")
    expect tab.texts(css(".rest-status strong")) == ["Rested and ready", "Resting until Mar 31"]
    expect rows(tab, 2)
      == ["Feeding Mar 31", "Misting Mar 31", "Wiring Nov 1", "Repotting Feb 1, 2030"]
  })
}

test "Done begins the tree's own rest" {
  play(() => {
    garden = bench()
    own = Edit.of(OwnSettings {}, OwnSettings { rest_days: 60 })
    _ = garden.owner.send(Server.own_settings.update(garden.maple, garden.repotting, own))
    tab = garden.yui.open_tab("/")
    tab.click("Done: Repotting on Momiji")
    expect tab.texts(css(".rest-status strong")) == ["Rested and ready", "Resting until Apr 30"]
  })
}

test "Done appears on the day that the job is due, and records that day" {
  play(() => {
    var garden = bench()
    _ = garden.kenji.send(Server.recording.record(garden.warned_work(garden.feeding, "2027-02-20")))
    tab = garden.yui.open_tab("/")
    expect rows(tab, 1)[2] == "Feeding Mar 13"
    tab.close()

    garden = days_later(garden, 12)
    later = garden.yui.open_tab("/")
    later.click(pine_feeding)
    expect garden.journal()[0] == "2027-03-13 Feeding Yui" and rows(later, 1)[2] == "Feeding Apr 3"
  })
}

test "a screen that still shows yesterday records for today" {
  play(() => {
    garden = bench()
    wait(6h - 10s)
    tab = garden.kenji.open_tab("/")
    tab.set_network(:offline)
    wait(15s)
    expect tab.is_visible("Monday, March 1, 2027 · 2 trees, 0 resting")
    tab.click(pine_feeding)
    tab.set_network(:ok)
    wait(10s)
    expect garden.journal() == ["2027-03-02 Feeding Kenji"]
  })
}

test "a card says by the button which jobs would miss their season" {
  play(() => {
    garden = planted()
    tab = garden.kenji.open_tab("/")
    expect rows(tab, 1)[..2] == [
      "Repotting Today Done",
      "Pruning Today Done Would make Repotting miss its season and wait until Feb 1, 2028",
    ]
    expect tab.attribute("Done: Repotting on Old Pine", "aria-describedby") is none
    id = tab.attribute("Done: Pruning on Old Pine", "aria-describedby") else never
    expect tab.texts(css("#{id}"))
      == ["Would make Repotting miss its season and wait until Feb 1, 2028"]

    garden.change_job(garden.feeding, job => job.months = [3])
    tab.reload()
    expect tab.texts(css("#{id}")) == [
      "Would make Repotting miss its season and wait until Feb 1, 2028, and Feeding miss its season and wait until Mar 1, 2028",
    ]
  })
}

// ## When it isn't saved

// Taps the pine's Feeding, and has this happen before the tap reaches the server.
fn tap_overtaken(tab: BrowserTab, change: fn()) {
  tab.set_network(:late_request(1s))
  tab.click(pine_feeding)
  expect messages(tab).is_empty()
  change()
  wait(3s)
}

test "a tap on a job that has just been retired is refused, with the reason" {
  play(() => {
    garden = bench()
    tab = garden.kenji.open_tab("/")
    tap_overtaken(tab, () => garden.set_retired(garden.feeding, true))
    expect messages(tab) == ["Feeding on Old Pine wasn't saved. The owner has retired Feeding."]
    expect garden.journal().is_empty() and not tab.screen().contains("Recorded")
  })
}

test "a tap is explained even if its card has gone" {
  play(() => {
    garden = bench()
    tab = garden.kenji.open_tab("/")
    tap_overtaken(tab, () => garden.set_archived(garden.pine, true))
    expect messages(tab) == ["Feeding on Old Pine wasn't saved. The owner has archived Old Pine."]
    expect garden.journal().is_empty()
  })
}

test "Done doesn't approve or report work in a rest that has just begun, even for the owner" {
  play(() => {
    garden = bench()
    tab = each(garden.kenji, garden.owner).open_tab("/")
    repotting = Server.recording.record_today(garden.pine, garden.repotting, Map())
    tap_overtaken(tab, () => _ = garden.yui.send(repotting))
    expect messages(tab) == [
      "Feeding on Old Pine wasn't saved. Yui has just recorded Repotting for March 1, 2027, so the tree rests until March 31, 2027. Only the owner can approve work during a rest.",
    ]
    expect garden.journal() == ["2027-03-01 Repotting Yui"]
  })
}

test "a tap that can't reach the server says so until it's tried again" {
  play(() => {
    garden = bench()
    tab = garden.kenji.open_tab("/")
    tab.click(pine_misting)
    wait(1s)
    tab.set_network(:offline)
    tab.click(pine_misting)
    expect messages(tab).is_empty()
    wait(2m)
    tab.set_network(:ok)
    wait(1m)
    tab.click(maple_feeding)
    expect messages(tab) == [
      "Recorded Feeding on Momiji.",
      "Misting on Old Pine wasn't saved. The server can't be reached. Please try again.",
    ]
    expect garden.journal().size == 1

    tab.click(pine_misting)
    expect messages(tab) == ["Recorded Misting on Old Pine."] and garden.journal().size == 2
  })
}

test "a tap whose replies are all lost is said to be in doubt, and another try saves no more" {
  play(() => {
    garden = bench()
    tab = garden.kenji.open_tab("/")
    tab.set_network(:lost_reply(1_000))
    tab.click(pine_misting)
    wait(1m)
    expect messages(tab) == [
      "Misting on Old Pine may not have been saved, since no answer came. Look in the tree's journal.",
    ]
    tab.set_network(:ok)
    wait(1m)
    tab.click(pine_misting)
    expect messages(tab) == ["Recorded Misting on Old Pine."] and garden.journal().size == 1
  })
}

test "a tap is saved once on a bad network, and answered on whichever screen is showing" {
  play(() => {
    garden = bench()
    tab = garden.kenji.open_tab("/")
    tab.set_network(each(:lost_request(1), :lost_reply(1), :repeat(1s)))
    tab.click(pine_misting)
    tab.click("Journal")
    wait(5s)
    expect tab.address() == "/journal" and messages(tab) == ["Recorded Misting on Old Pine."]
    expect garden.journal() == ["2027-03-01 Misting Kenji"]
    tab.click("Open the tree")
    expect tab.address() == "/trees/{garden.pine}"
  })
}

// ## Double taps

// Waits until `gap` after the click, though the step itself takes some time.
fn click_and_wait(tab: BrowserTab, target: Str, gap: Duration) {
  start = Clock.now()
  tab.click(target)
  wait(start + gap - Clock.now())
}

// Fails if the step was put off, which would hide a tap that's wrongly ignored.
fn click_at_once(tab: BrowserTab, target: Str) {
  start = Clock.now()
  tab.click(target)
  expect Clock.now() - start < 100ms
}

fn jobs_done(garden: Garden) -> List<Text> { garden.entries(garden.pine).map(it => it.job) }

test "a double tap records neither the job twice, nor the one that slides under the finger" {
  play(() => {
    garden = bench()
    tab = garden.kenji.open_tab("/")
    spot = tab.bounding_box(pine_feeding)
    click_and_wait(tab, pine_feeding, 300ms)
    expect tab.bounding_box(pine_misting) == spot
    tab.fire_event(pine_misting, "click")  // `click` would wait, since the button has just moved.
    wait(5s)
    expect jobs_done(garden) == ["Feeding"]

    tab.double_click(pine_misting)
    wait(5s)
    expect jobs_done(garden) == ["Misting", "Feeding"] and rows(tab, 1)[1] == "Misting Today Done"
    tab.tap(pine_misting)
    expect jobs_done(garden) == ["Misting", "Misting", "Feeding"]
  })
}

test "a double tap doesn't open the tree when the button goes from under it" {
  play(() => {
    garden = bench()
    tab = garden.kenji.open_tab("/")
    click_and_wait(tab, "Done: Repotting on Old Pine", 300ms)
    expect tab.count(css(".tree-card:nth-child(1) button")) == 0
    tab.click("Old Pine")  // This link covers the card.
    wait(1s)
    expect tab.address() == "/" and jobs_done(garden) == ["Repotting"]
    tab.tap("Old Pine")
    expect tab.address() == "/trees/{garden.pine}"
  })
}

test "all of a card ignores taps for half a second" {
  play(() => {
    garden = bench()
    tab = garden.kenji.open_tab("/")
    click_and_wait(tab, pine_misting, 490ms)
    tab.fire_event(each(pine_misting, pine_feeding, "Old Pine"), "click")
    wait(1s)
    expect tab.address() == "/" and jobs_done(garden) == ["Misting"]
  })
}

test "a card takes taps again after half a second" {
  play(() => {
    garden = bench()
    tab = garden.kenji.open_tab("/")
    click_and_wait(tab, pine_misting, 510ms)
    click_at_once(tab, pine_feeding)
    expect jobs_done(garden) == ["Feeding", "Misting"]
  })
}

test "a tap on another card counts at once, even while the first is on its way" {
  play(() => {
    garden = bench()
    tab = garden.kenji.open_tab("/")
    tab.set_network(each(:ok, :late_request(1s)))
    click_and_wait(tab, pine_feeding, 300ms)
    click_at_once(tab, maple_feeding)
    wait(3s)
    expect jobs_done(garden) == ["Feeding"]
    expect garden.entries(garden.maple).map(it => it.job) == ["Feeding"]
    for card in 1..=2 { expect rows(tab, card)[2] == "Feeding Mar 22" }
  })
}

test "a slow tap isn't doubled by another on its button, and doesn't lose the card's next job" {
  play(() => {
    garden = bench()
    tab = garden.kenji.open_tab("/")
    tab.set_network(each(:late_request(1900ms), :late_reply(1900ms)))
    click_and_wait(tab, pine_misting, 600ms)
    expect tab.attribute(pine_misting, "aria-busy") == "true"
    click_at_once(tab, pine_misting)
    wait(600ms)
    click_at_once(tab, pine_feeding)
    wait(5s)
    expect jobs_done(garden) == ["Feeding", "Misting"]
  })
}

test "two people who tap the same job at once each make an entry" {
  play(() => {
    garden = bench()
    (first, second) = (garden.kenji.open_tab("/"), garden.yui.open_tab("/"))
    first.set_network(:late_request(1s))
    first.click(pine_feeding)
    second.click(pine_feeding)
    wait(3s)
    expect garden.journal() == ["2027-03-01 Feeding Kenji", "2027-03-01 Feeding Yui"]
    for tab in [first, second] { expect messages(tab) == ["Recorded Feeding on Old Pine."] }
  })
}

// ## On a phone

// Six trees, and a job with the longest name, which has nowhere to break.
fn on_a_phone(garden: Garden) -> BrowserTab {
  for name in ["Azalea", "Beech", "W".repeat(60), "Yew"] {
    _ = garden.owner.send(Server.trees.add(TreeDetails { name, species: "Bonsai" }))
  }

  _ = add_job(garden.owner, "M".repeat(60), [3], 0)
  tab = garden.kenji.open_tab("/")
  tab.resize(390, 800)
  tab
}

test "every name and button fits a phone, and a picture still opens its tree" {
  set_time_limit(2m)
  play(() => {
    garden = bench()
    tab = on_a_phone(garden)
    expect not tab.overflows_horizontally(css("html, .tree-card, .next-jobs li, .next-jobs li > *"))
    buttons = tab.bounding_boxes(css(".next-jobs button"))
    expect buttons.size == 24 and buttons.all(it => it.width >= 44.0 and it.height >= 44.0)

    tab.tap("Done: {"M".repeat(60)} on {"W".repeat(60)}")
    toast = tab.bounding_box(css(".toast"))
    expect toast.x >= 0.0 and toast.x + toast.width <= 390.0
    expect not tab.overflows_horizontally(css(".toast"))

    tab.finger_down(css(".tree-card:last-child"), 170.0, 100.0)
    tab.finger_up()
    expect tab.texts(css("h1")) == ["Yew"]
    expect garden.entries(tab.address().strip_prefix("/trees/") else never).is_empty()
  })
}

test "the garden stays scrolled to where it was, wherever the tapped row is in the window" {
  set_time_limit(2m)
  play(() => {
    tab = on_a_phone(bench())
    (card, button) = (css(".tree-card:last-child"), "Done: Feeding on {each("Beech", "Yew")}")
    tab.scroll_by(css("h1"), 0.0, tab.bounding_box(button).y - each(70.0, 400.0, 680.0))
    wait(1s)
    before = tab.bounding_box(card)
    tab.tap(button)
    wait(1s)
    expect messages(tab).size == 1 and tab.bounding_box(card) == before
  })
}
