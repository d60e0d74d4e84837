// Kenji repots the pine on March 1 in each scene, so it rests through March 30.
import tasks
import test_tabs { css }
import server/scenarios { checkpoint, kill, start, wait }
import ./helpers { Garden, days_later, mail_to, on, planted, repotted }
import ./inbox
import ./main { play }
import ./recording { Work }

with scenarios

// The numbers of the tree's marked entries.
fn marked(garden: Garden, tree_id: Str) -> List<Int> {
  entries = garden.entries(tree_id)
  entries.filter(it => it.is_marked).map(it => it.number).sorted()
}

fn told_of(who: Str, work: Str, day: Str) -> Text {
  "{who} has recorded {work} for {day}, 2027, while the tree is resting."
}

test "late work on a resting tree is marked for good, and mails the owner once a day" {
  play(() => {
    garden = repotted()
    since = checkpoint()
    expect garden.yui.send(Server.recording.record(garden.warned_work(garden.feeding))) fails e
      and e.kind is :forbidden
    _ = garden.yui.send(Server.recording.record(garden.warned_work(garden.feeding, "2027-02-28")))
    first = told_of("Yui", "Feeding on Old Pine", "February 28")
    expect mail_to("owner", since) == [first]
    listed = garden.owner.send(Server.inbox.contents())
    expect listed.reports.is_empty() and listed.open.is_empty() and listed.closed.is_empty()

    _ = garden.yui.send(Server.recording.record(garden.warned_work(garden.wiring, "2027-02-10")))
    expect mail_to("owner", since) == [first]

    // It's just after midnight in Saitama, and still March 1 in UTC.
    wait(6h)
    _ = garden.yui.send(Server.recording.record(garden.warned_work(garden.feeding, "2027-02-27")))
    expect mail_to("owner", since) == [first, told_of("Yui", "Feeding on Old Pine", "February 27")]

    garden.owner.send(Server.recording.cross_out(garden.pine, 1))
    kill()
    start([])
    expect marked(garden, garden.pine) == [2, 3, 4]
  })
}

test "both journals show the mark, even on an entry that's crossed out" with test_tabs {
  play(() => {
    garden = repotted()
    _ = garden.yui.send(Server.recording.record(garden.warned_work(garden.feeding, "2027-02-28")))
    tab = garden.owner.open_tab(each("/trees/{garden.pine}", "/journal"))
    badges = css(":is(.journal, tbody) .badge")
    expect tab.texts(badges) == ["Recorded during a rest"]
    expect tab.has_text(css("main"), "Feb 28, 2027")
    expect tab.texts(css(".recorded-on")) == ["Recorded on Mar 1, 2027"]
    garden.yui.send(Server.recording.cross_out(garden.pine, 2))
    tab.reload()
    expect tab.texts(badges) == ["Crossed out by Yui", "Recorded during a rest"]
  })
}

test "late work is marked until the rest's last day, unless it's the owner's" {
  play(() => {
    (days, is_owners, is_marked) = each((29, false, true), (30, false, false), (1, true, false))
    (garden, since) = (days_later(repotted(), days), checkpoint())
    author = if is_owners { garden.owner } else { garden.yui }
    _ = author.send(Server.recording.record(garden.warned_work(garden.feeding, "2027-02-28")))
    entries = garden.entries(garden.pine)
    expect entries.map(it => (it.recorded_on, it.is_marked))
      == [(on("2027-03-01"), false), (on("2027-03-01").plus_days(days) else never, is_marked)]
    expect mail_to("owner", since).size == if is_marked { 1 } else { 0 }
  })
}

test "an entry's own rest doesn't mark it, and a report isn't marked" {
  play(() => {
    (garden, since) = (repotted(), checkpoint())
    wiring = garden.on_maple(garden.warned_work(garden.wiring, "2027-02-27"))
    _ = garden.yui.send(Server.recording.record(wiring))
    _ = garden.yui.send(Server.recording.report(garden.warned_work(garden.feeding)))
    expect marked(garden, garden.maple).is_empty() and marked(garden, garden.pine).is_empty()
    expect garden.standings() == [:waiting, :ordinary]
    expect mail_to("owner", since) == ["Yui reports having done Feeding on Old Pine during a rest."]
  })
}

test "entries that are sent at once bring one mail for each person and tree" {
  play(() => {
    garden = repotted()
    on_maple = garden.on_maple(garden.warned_work(garden.repotting))
    _ = garden.kenji.send(Server.recording.record(on_maple))
    (feeding, since) = (garden.warned_work(garden.feeding, "2027-02-28"), checkpoint())
    senders = [garden.yui, garden.yui, garden.kenji, garden.yui]
    trees = [garden.pine, garden.pine, garden.pine, garden.maple]
    _ = simulate(only: [], () => tasks.map_index(4, i => {
      senders[i].post_call(Server.recording.record(Work { ..feeding, tree_id: trees[i] }))
    }))

    expect marked(garden, garden.pine) == [2, 3, 4] and marked(garden, garden.maple) == [2]
    expect mail_to("owner", since).sorted() == [
      told_of("Kenji", "Feeding on Old Pine", "February 28"),
      told_of("Yui", "Feeding on Momiji", "February 28"),
      told_of("Yui", "Feeding on Old Pine", "February 28"),
    ]
  })
}

test "an entry that's sent again brings no second mail, even on the next day" {
  play(() => {
    (garden, since) = (repotted(), checkpoint())
    same_call = garden.yui.with_header("idempotency-key", "late-entry")
    feeding = Server.recording.record(garden.warned_work(garden.feeding, "2027-02-28"))
    _ = same_call.send(feeding)
    wait(6h)
    _ = same_call.send(feeding)
    expect marked(garden, garden.pine) == [2] and mail_to("owner", since).size == 1
  })
}
