import test_tabs { BrowserTab, css }
import server/scenarios { becomes_true }
import ./helpers { planted }
import ./main { play }
import ./recording { Work }

with scenarios, test_tabs

fn rows(tab: BrowserTab) -> List<Text> {
  tab.texts(css("tbody td")).chunks(5).map(cells => cells.join("|"))
}

test "the garden's journal has the latest work first, and can be searched" {
  play(() => {
    garden = planted()
    on_maple =
      garden.on_maple(Work { ..garden.warned_work(garden.wiring, "2027-02-10"), note: "Copper" })
    _ = garden.kenji.send(Server.recording.record(garden.warned_work(garden.repotting)))
    _ = garden.yui.send(Server.recording.record(on_maple))
    _ = garden.yui.send(Server.recording.record(garden.warned_work(garden.feeding, "2026-10-05")))
    garden.yui.send(Server.recording.cross_out(garden.pine, 2))

    tab = garden.kenji.open_tab("/journal")
    expect rows(tab) == [
      "Mar 1, 2027|Old Pine|Repotting|Kenji|",
      "Feb 10, 2027 Recorded on Mar 1, 2027|Momiji|Wiring|Yui|Copper",
      "Oct 5, 2026 Recorded on Mar 1, 2027|Old Pine|Feeding|Yui|Crossed out by Yui Recorded during a rest",
    ]

    tab.type(css("input[type=search]"), "yui copper")
    expect becomes_true(
      5s,
      () => rows(tab) == ["Feb 10, 2027 Recorded on Mar 1, 2027|Momiji|Wiring|Yui|Copper"],
    )

    garden.set_archived(garden.maple, true)
    tab.visit("/journal?sort=day")
    expect rows(tab).map(row => Text(row.cut('|').0))
      == ["Oct 5, 2026 Recorded on Mar 1, 2027", "Mar 1, 2027"]
  })
}
