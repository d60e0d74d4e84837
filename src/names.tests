import calls { Edit }
import server/saved_state
import server/scenarios { TestClient }
import ./account
import ./helpers { planted }
import ./jobs { JobDetails }
import ./main { play }
import ./roles { Role }
import ./state { State }
import ./trees { TreeDetails }

fn is_renamed(person: TestClient, name: Str) -> Bool {
  was = person.send(Server.account.me()).name
  _ = person.send(Server.account.rename(Edit.of(was, name))) catch _ { return false }
  person.send(Server.account.me()).name == name
}

test "a helper can't take a name that reads as someone else's, or as nothing" with scenarios {
  play(() => {
    garden = planted()
    name = each("Y ui", "Yui\u{2800}", "\u{2800}", "\u{202e}iuY\u{202c}")
    expect not is_renamed(garden.kenji, name)
  })
}

test "only its holder can take the space out of a name" with scenarios {
  play(() => {
    garden = planted()
    expect is_renamed(garden.yui, "田中 健二")
    expect not is_renamed(garden.kenji, "田中健二")
    expect is_renamed(garden.yui, "田中健二")
  })
}

test "a tree or a job needs a name that can be seen, and differs by more than a space" {
  var db = State {}
  kind = each(Kind.tree, :job)
  expect is_added(edit db, kind, "Pine 1", 0)
  expect not is_added(edit db, kind, each("Pine1", "\u{3164}"), 1)
  expect is_added(edit db, kind, "Pine 12", 2)
}

// Each part of one name, in the ways that it can be typed.
const spellings: List<List<Text>> = [
  ["", " ", "\u{3000}"],
  ["Ō", "ō", "O\u{304}"],
  ["miya", "MIYA", "ｍｉｙａ"],
  [" ", "  ", "\u{3000}", "\u{a0}", "\n"],
  ["モミジ", "ﾓﾐｼﾞ", "モミシ\u{3099}"],
  ["1", "１"],
  ["", " ", "\u{3000}"],
]

const unseen: List<Text> = [
  "",
  "\u{200b}",
  "\u{ad}",
  "\u{200e}",
  "\u{2060}",
  "\u{3164}",
  "\u{fe0f}",
  "\u{7f}",
]

data Choice { spelling: u8, then_unseen: u8 }

fn spelled(choices: [Choice]) -> Text {
  var name = ""
  for i, ways in spellings {
    choice = choices.get(i) else Choice { spelling: 0, then_unseen: 0 }
    name.add(ways[Int(choice.spelling) % ways.size] + unseen[Int(choice.then_unseen) % unseen.size])
  }

  name
}

type Kind = person | job | tree

// Whether the owner can add one more of this kind with this name.
fn is_added(edit db: State, kind: Kind, name: Str, minute: Int) -> Bool {
  var tx = saved_state.fake_tx("owner", Moment.from_ms(60_000 * minute), Role.owner.rank())
  match kind {
    :person => account.set_name(edit db, tx.new_id(), name)
    :job => _ = jobs.add(edit db, edit tx, JobDetails { name, months: [3], rest_days: 0 })
    :tree => _ = trees.add(edit db, edit tx, TreeDetails { name, species: "Maple" })
  } catch _ {
    return false
  }

  true
}

test "a name is taken however it's typed, and leaves others free" (
  kind: Kind,
  first: List<Choice>,
  second: List<Choice>,
) {
  var db = State {}
  expect is_added(edit db, kind, spelled(first), 0)
  expect not is_added(edit db, kind, spelled(second), 1)
  for i, other in ["Ōmiya モミジ2", "Omiya モミジ1", "Ōmiya もみじ1", "Ōmiya モミシ1"] {
    expect is_added(edit db, kind, other, 2 + i)
  }
}
