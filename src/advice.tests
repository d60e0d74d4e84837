import test_tabs { css }
import server/scenarios
import ./helpers { planted }
import ./main { play }
import ./people { invited }

with scenarios

test "the teacher leaves advice, a helper reads it, and the teacher removes it" with test_tabs {
  play(() => {
    garden = planted()
    teacher = invited("Mori", :teacher).0.open_tab("/trees/{garden.pine}")
    for text in ["Turn it weekly.", "Let the apex run."] {
      teacher.type("New advice", text)
      teacher.click("Leave advice")
    }

    helper = garden.yui.open_tab("/trees/{garden.pine}")
    expect helper.texts(css(".advice p")) == ["Let the apex run.", "Turn it weekly."]
    expect helper.texts(css(".advice small"))[0] == "Mori · Mar 1, 2027"
    expect helper.count(css(".advice button")) == 0 and not helper.is_visible("Leave advice")
    expect garden.yui.send(Server.advice.of_tree(garden.maple)).newest_first.is_empty()

    teacher.click(css(".advice:first-of-type button"))
    teacher.click("Remove")
    expect teacher.texts(css(".advice p")) == ["Turn it weekly."]
  })
}

test "a helper can't advise, and only the owner can remove someone else's advice" {
  play(() => {
    (garden, teacher) = (planted(), invited("Mori", :teacher).0)
    adding = Server.advice.add(garden.pine, "Water at dusk.")
    expect garden.yui.send(adding) fails e
      and e.message == "Only the teacher and the owner can leave advice."
    teacher.send(adding)

    reading = Server.advice.of_tree(garden.pine)
    removing = Server.advice.remove(garden.pine, teacher.send(reading).newest_first[0].id)
    for person in [garden.yui, invited("Sato", :teacher).0] {
      expect person.send(removing) fails e and e.message == "That's someone else's advice."
    }

    garden.owner.send(removing)
    expect teacher.send(reading).newest_first.is_empty()
  })
}
