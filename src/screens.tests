// What has to be true of every screen. The sample trees give each one something to show.
import test_tabs { css }
import server/scenarios
import ./account { signed_in }
import ./main { play }
import ./people { invited }
import ./plans
import ./requests
import ./samples

with scenarios, test_tabs

test "every screen fits a phone" {
  set_time_limit(3m)
  play(() => {
    owner = signed_in("owner")
    owner.send(Server.samples.add_sample_trees())
    plan = copy owner.send(Server.plans.of_garden()).trees[0]
    _ = invited("Kenji").0.send(Server.requests.ask(plan.tree.id, plan.jobs[0].id, "May I?"))
    tab = owner.open_tab("/trees/{plan.tree.id}")
    tab.resize(360, 800)
    expect not tab.overflows_horizontally(css("html"))
    tab.click("Own settings for Repotting")
    for label in ["Its own months", "May", "Its own rest", "Its own frequency"] { tab.click(label) }
    for days in ["6", "", "60"] { tab.type("Days of rest afterward", days) }
    expect not tab.overflows_horizontally(css("dialog"))
    tab.click("Save settings")
    expect tab.count(css(".own")) == 3 and not tab.overflows_horizontally(css("html"))
    for link in ["Garden", "Schedule", "Journal", "Jobs", "People", "Your account"] {
      tab.click(link)
      expect not tab.overflows_horizontally(css("html"))
    }
  })
}

test "no run of clicks and typing breaks the page" {
  set_time_limit(3m)
  play(() => {
    owner = signed_in("owner")
    owner.send(Server.samples.add_sample_trees())
    tree_id = owner.send(Server.plans.of_garden()).trees[0].tree.id
    each(owner, invited("Kenji").0).open_tab("/trees/{tree_id}").run_random_steps(60)
  })
}
