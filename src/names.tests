import server/saved_state
import ./account
import ./jobs { JobDetails }
import ./roles { Role }
import ./state { State }
import ./trees { TreeDetails }

// Each part of one name, in the ways that it can be typed.
const spellings: List<List<Text>> = [
  ["", " ", "\u{3000}"],
  ["Ō", "ō", "O\u{304}"],
  ["miya", "MIYA", "ｍｉｙａ"],
  [" ", "  ", "\u{3000}", "\u{a0}", "\n"],
  ["モミジ", "ﾓﾐｼﾞ", "モミシ\u{3099}"],
  ["1", "１"],
  ["", " ", "\u{3000}"],
]

const unseen: List<Text> = [
  "",
  "\u{200b}",
  "\u{ad}",
  "\u{200e}",
  "\u{2060}",
  "\u{3164}",
  "\u{fe0f}",
  "\u{7f}",
]

data Choice { spelling: u8, then_unseen: u8 }

fn spelled(choices: [Choice]) -> Text {
  var name = ""
  for i, ways in spellings {
    choice = choices.get(i) else Choice { spelling: 0, then_unseen: 0 }
    name.add(ways[Int(choice.spelling) % ways.size] + unseen[Int(choice.then_unseen) % unseen.size])
  }

  name
}

type Kind = person | job | tree

// Whether the owner can add one more of this kind with this name.
fn is_added(edit db: State, kind: Kind, name: Str, minute: Int) -> Bool {
  var tx = saved_state.fake_tx("owner", Moment.from_ms(60_000 * minute), Role.owner.rank())
  match kind {
    :person => account.set_name(edit db, tx.new_id(), name)
    :job => _ = jobs.add(edit db, edit tx, JobDetails { name, months: [3], rest_days: 0 })
    :tree => _ = trees.add(edit db, edit tx, TreeDetails { name, species: "Maple" })
  } catch _ {
    return false
  }

  true
}

test "a name is taken however it's typed, and leaves others free" (
  kind: Kind,
  first: List<Choice>,
  second: List<Choice>,
) {
  var db = State {}
  expect is_added(edit db, kind, spelled(first), 0)
  expect not is_added(edit db, kind, spelled(second), 1)
  for i, other in ["Ōmiya モミジ2", "Omiya モミジ1", "Ōmiya もみじ1", "Ōmiya モミシ1"] {
    expect is_added(edit db, kind, other, 2 + i)
  }
}
