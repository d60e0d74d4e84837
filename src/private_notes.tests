import test_tabs
import server/scenarios { anonymous }
import server/two_worlds
import ./account { signed_in }
import ./helpers { planted }
import ./main { play }
import ./people { invited }
import ./trees { TreeDetails }

with scenarios

test "the owner keeps a note that nobody else is shown" with test_tabs {
  play(() => {
    garden = planted()
    tab = garden.owner.open_tab("/trees/{garden.pine}")
    tab.type("Private note", "¥180,000 in Ōmiya")
    tab.click("Save note")
    tab.reload()
    expect tab.value("Private note") == "¥180,000 in Ōmiya" and tab.is_visible("For your eyes only")

    teacher = invited("Mori", :teacher).0
    expect not teacher.open_tab("/trees/{garden.pine}").is_visible("For your eyes only")
    expect teacher.send(Server.private_notes.of_tree(garden.pine)) fails e and e.kind is :forbidden
    expect teacher.send(Server.private_notes.save(garden.pine, Edit.of("", "Mine"))) fails e
      and e.kind is :forbidden
  })
}

test "nothing that anyone else reads or does tells them that there's a note" {
  set_time_limit(5m)
  two_worlds.run(play, worlds => {
    (owner, teacher) = (signed_in("owner"), invited("Mori", :teacher).0)
    pine = owner.send(Server.trees.add(TreeDetails { name: "Pine", species: "Pine" }))
    _ = worlds.secretly(owner: owner, outsiders: [teacher, anonymous()], () => {
      owner.post_call(Server.private_notes.save(pine, Edit.of("", "valuable")))
    })
  })
}
