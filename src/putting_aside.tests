// Retiring, archiving and bringing back, from a dialog that has edits in it.
import test_tabs { css }
import server/scenarios
import ./helpers { Garden, misted }
import ./jobs { ListedJob }
import ./main { play }
import ./plans
import ./trees { ListedTree }

with scenarios
with test_tabs

fn job(garden: Garden, id: Str) -> ListedJob {
  garden.owner.send(Server.jobs.list()).first_where(it => it.id == id) else never
}

fn tree(garden: Garden, id: Str) -> ListedTree { garden.owner.send(Server.plans.of_tree(id)).tree }

test "a job comes back with the rest that was typed" {
  play(() => {
    garden = misted()
    garden.owner.send(Server.jobs.set_retired(garden.repotting, true))
    tab = garden.owner.open_tab("/jobs")
    tab.click("Edit Repotting")
    tab.type("Days of rest afterward", "60")
    tab.click("Bring this job back")
    saved = job(garden, garden.repotting)
    expect not saved.is_retired and saved.details.rest_days == 60
  })
}

test "a tree is archived with the notes that were typed" {
  play(() => {
    garden = misted()
    tab = garden.owner.open_tab("/trees/{garden.pine}")
    tab.click("Edit tree")
    tab.type("Care notes for helpers", "Given to Sato-sensei")
    tab.click("Archive this tree")
    saved = tree(garden, garden.pine)
    expect saved.is_archived and saved.details.notes == "Given to Sato-sensei"
  })
}

test "a tree whose new name is taken is neither renamed nor archived" {
  play(() => {
    garden = misted()
    tab = garden.owner.open_tab("/trees/{garden.maple}")
    tab.click("Edit tree")
    tab.type("Name", "Old Pine")
    tab.click("Archive this tree")
    saved = tree(garden, garden.maple)
    expect not saved.is_archived and saved.details.name == "Momiji"
    expect tab.has_text(css("dialog"), "There's already a tree with that name.")
  })
}
