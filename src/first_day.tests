// The example in README.md, which has to run as shown on any day.
import test_tabs { BrowserTab, css }
import time
import server/scenarios { move_clock }
import ../share/seasons
import ./account { signed_in }
import ./helpers { on }
import ./main { play }

with scenarios, test_tabs

fn define_job(tab: BrowserTab, name: Str, months: [time.Month], rest_days: Int) {
  tab.click("Add a job")
  tab.type("Name", name)
  for month in months { tab.click(seasons.short_name(month)) }
  tab.type("Days of rest afterward", "{rest_days}")
  tab.click("Save job")
}

test "a newcomer goes from an empty garden to a warning, an entry and the next dates" {
  set_time_limit(2m)
  play(() => {
    (today, next_repotting, next_pruning) = each(
      ("2027-01-09", "Jan 1, 2028", "Feb 18, 2027"),
      ("2027-07-01", "Jul 1, 2028", "Aug 10, 2027"),
      ("2027-12-31", "Dec 1, 2028", "Feb 9, 2028"),
      ("2028-02-29", "Feb 1, 2029", "Apr 9, 2028"),
    )

    move_clock(24h * time.days_between(on("2027-03-01"), on(today)))
    tab = signed_in("owner").open_tab("/")
    tab.click("Jobs")
    define_job(tab, "Repotting", [on(today).month], 30)
    define_job(tab, "Pruning", [1, 2, 3, 4, 5, 6, 7, 8, 9, 10, 11, 12], 40)
    tab.click("Garden")
    tab.click("Add a tree")
    tab.type("Name", "Old Pine")
    tab.type("Species", "Black pine")
    tab.click("Save tree")
    expect tab.texts(css(".when strong")) == ["Today", "Today"]
    expect tab.texts(css(".delays li")) == [
      "Doing this today would push Repotting past its season and into next year, to {next_repotting}.",
    ]

    tab.click("Record Pruning")
    tab.click("Record it")
    expect tab.texts(css(".journal strong")) == ["Pruning"] and tab.is_visible("40 days left")
    expect tab.texts(css(".when :is(strong, small)"))
      == [next_repotting, "When its season opens", next_pruning, "When the rest ends"]
  })
}
