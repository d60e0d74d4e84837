// Retiring, archiving and bringing back, from a dialog that has edits in it.
import test_tabs { BrowserTab, css }
import server/scenarios { wait }
import ./helpers { Garden, misted }
import ./main { play }

with scenarios
with test_tabs

test "a job comes back with the rest that was typed" {
  play(() => {
    garden = misted()
    garden.set_retired(garden.repotting, true)
    tab = garden.owner.open_tab("/jobs")
    tab.click("Edit Repotting")
    tab.type("Days of rest afterward", "60")
    tab.click("Bring this job back")
    saved = garden.job(garden.repotting)
    expect not saved.is_retired and saved.details.rest_days == 60
  })
}

test "a tree is archived with the notes that were typed" {
  play(() => {
    garden = misted()
    tab = garden.owner.open_tab("/trees/{garden.pine}")
    tab.click("Edit tree")
    tab.type("Care notes for helpers", "Given to Sato-sensei")
    tab.click("Archive this tree")
    saved = garden.tree(garden.pine)
    expect saved.is_archived and saved.details.notes == "Given to Sato-sensei"
  })
}

test "a tree whose new name is taken is neither renamed nor archived" {
  play(() => {
    garden = misted()
    tab = garden.owner.open_tab("/trees/{garden.maple}")
    tab.click("Edit tree")
    tab.type("Name", "Old Pine")
    tab.click("Archive this tree")
    saved = garden.tree(garden.maple)
    expect not saved.is_archived and saved.details.name == "Momiji"
    expect tab.has_text(css("dialog"), "There's already a tree with that name.")
  })
}

// ## Every way out of a dialog

type Dialog = job | tree

// `overtaken` is a good edit, which another device's save gets ahead of.
type Typing = good | taken_name | blank_name | long_note | overtaken

// Repotting's or the pine's name and note, and whether it's put aside.
fn stored(garden: Garden, dialog: Dialog) -> (Text, Text, Bool) {
  (its_job, its_tree) = (garden.job(garden.repotting), garden.tree(garden.pine))
  match dialog {
    :job => (its_job.details.name, its_job.details.guidance, its_job.is_retired)
    :tree => (its_tree.details.name, its_tree.details.notes, its_tree.is_archived)
  }
}

fn open_dialog(garden: Garden, dialog: Dialog) -> BrowserTab {
  tab = garden.owner.open_tab(if dialog is :job { "/jobs" } else { "/trees/{garden.pine}" })
  tab.click(if dialog is :job { "Edit Repotting" } else { "Edit tree" })
  tab
}

fn rename_elsewhere(garden: Garden, dialog: Dialog) {
  match dialog {
    :job => garden.change_job(garden.repotting, it => it.name = "Other")
    :tree => garden.change_tree(garden.pine, it => it.name = "Other")
  }
}

// This finds the buttons on the screen, so it presses any that's added later.
test "every button but Cancel saves all that was typed, or saves nothing and says why" {
  set_time_limit(3m)
  play(() => {
    (garden, dialog, was_aside) = (misted(), each(Dialog.all), each(false, true))
    if was_aside {
      garden.set_retired(garden.repotting, true)
      garden.set_archived(garden.pine, true)
    }

    old_name = stored(garden, dialog).0
    (tab, typing) = (open_dialog(garden, dialog), each(Typing.all))
    tab.type("Name", match typing {
      :taken_name => if dialog is :job { "Pruning" } else { "Momiji" }
      :blank_name => " "
      else => "New name"
    })

    note = if typing is :long_note { "n".repeat(1_001) } else { "New note" }
    tab.type(css("dialog textarea"), note)
    if typing is :overtaken { tab.set_network(:late_request(1s)) }
    way_out = each(tab.texts(css("dialog button")).filter(it => it != "Cancel") + ["Enter"])
    if way_out == "Enter" { tab.press_in("Name", "enter") } else { tab.click(way_out) }
    if typing is :overtaken { rename_elsewhere(garden, dialog) }
    wait(3s)

    if typing is :good {
      is_plain_save = way_out == "Enter" or way_out.starts_with("Save")
      expect stored(garden, dialog) == ("New name", note, was_aside == is_plain_save)
      expect tab.count(css("dialog")) == 0
    } else {
      (name, saved_note, is_aside) = stored(garden, dialog)
      expect name == (if typing is :overtaken { "Other" } else { old_name })
      expect saved_note == "" and is_aside == was_aside
      expect tab.value(css("dialog textarea")) == note
      expect tab.count(css("dialog :is(.form-error, .field-error)")) > 0
    }
  })
}
