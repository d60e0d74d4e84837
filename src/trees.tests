import test_tabs { css }
import server/scenarios
import ./account { signed_in }
import ./main { play }
import ./people { invited }

with scenarios

const pine = TreeDetails { name: "Old Pine", species: "Black pine" }

test "the owner adds a tree, renames it and archives it" with test_tabs {
  play(() => {
    tab = signed_in("owner").open_tab("/")
    tab.click("Add a tree")
    tab.type("Name", "五葉松")
    tab.type("Species", "White pine")
    tab.type("Style", "cascade")
    tab.click("Save tree")
    expect tab.texts(css("h1")) == ["五葉松"] and tab.is_visible("White pine · Cascade (kengai)")

    tab.click("Edit tree")
    tab.type("Name", "Waterfall")
    tab.click("Save tree")
    tab.click("Garden")
    expect tab.texts(css(".tree-card h2")) == ["Waterfall"]

    tab.click("Waterfall")
    tab.click("Edit tree")
    tab.click("Archive this tree")
    tab.click("Garden")
    expect tab.count(css(".tree-card")) == 0 and tab.is_visible("Archived trees (1)")
  })
}

test "a helper is offered no way to change a tree, and is refused if they try" with test_tabs {
  play(() => {
    (kenji, id) = (invited("Kenji").0, signed_in("owner").send(Server.trees.add(pine)))
    tab = kenji.open_tab("/")
    expect not tab.is_visible("Add a tree")
    tab.click("Old Pine")
    expect not tab.is_visible("Edit tree")

    renamed = TreeDetails { ..pine, name: "Mine" }
    expect kenji.send(Server.trees.add(renamed)) fails e and e.kind is :forbidden
    expect kenji.send(Server.trees.update(id, Edit.of(pine, renamed))) fails e
      and e.kind is :forbidden
    expect kenji.send(Server.trees.set_archived(id, true, Edit.of(pine, pine))) fails e
      and e.kind is :forbidden
  })
}

test "a tree's picture follows its foliage and the month" with test_tabs {
  play(() => {
    owner = signed_in("owner")
    for foliage in Foliage.all {
      _ = owner.send(Server.trees.add(TreeDetails { ..pine, name: foliage.name, foliage }))
    }

    tab = owner.open_tab("/")
    for i, leaves in ["needles", "fresh", "bare", "green"] {
      expect tab.count(css(".tree-card:nth-child({i + 1}) .leaves-{leaves}")) == 1
    }

    expect tab.count(css(".flowers")) == 1 and tab.count(css(".leaves-bare .flowers")) == 1
  })
}
