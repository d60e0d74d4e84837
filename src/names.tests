// Which names of people, jobs and trees count as the same, or as none at all.
import calls { Edit }
import server/saved_state
import server/scenarios { TestClient }
import ./account { signed_in }
import ./helpers { add_job, misted, planted }
import ./jobs { JobDetails }
import ./main { play }
import ./people { invited }
import ./roles { Role }
import ./state { Job, State, Tree }
import ./trees { TreeDetails }

// ## Through the server

test "nobody can take someone else's name" with scenarios {
  play(() => {
    ann = invited("Ann").0
    expect ann.send(Server.account.rename(Edit.of("Ann", "owner"))) fails e
      and e.message == "Someone in this garden already has that name."
    expect signed_in("owner").send(Server.people.invite("ann", "amy@example.com", :helper)) fails e
      and e.kind is :invalid
    expect ann.send(Server.account.rename(Edit.of("Ann", "ANN"))) == "ANN"
  })
}

test "nor a name that only reads as someone else's, or as nothing" with scenarios {
  play(() => {
    (ann, _, _) = (invited("Ann").0, invited("Kenji"), invited("Yui"))
    like_kenji: List<Text> = ["Kenji\u{200b}", "Ken\u{ad}ji", "Ｋｅｎｊｉ"]
    like_yui: List<Text> = ["Y ui", "Yui\u{2800}", "\u{202e}iuY\u{202c}"]
    for name in like_kenji + like_yui + ["\u{3164}", "\u{2800}"] {
      expect ann.send(Server.account.rename(Edit.of("Ann", name))) fails e and e.kind is :invalid
    }
  })
}

fn is_renamed(person: TestClient, name: Str) -> Bool {
  was = person.send(Server.account.me()).name
  _ = person.send(Server.account.rename(Edit.of(was, name))) catch _ { return false }
  person.send(Server.account.me()).name == name
}

test "only its holder can take the space out of a name" with scenarios {
  play(() => {
    garden = planted()
    expect is_renamed(garden.yui, "田中 健二")
    expect not is_renamed(garden.kenji, "田中健二")
    expect is_renamed(garden.yui, "田中健二")
  })
}

test "an owner's second account doesn't get a name that's taken" with scenarios {
  play(() => {
    _ = invited("Ann")
    scenarios.start(["ADMIN_EMAIL=again@example.com"])
    expect signed_in("again").send(Server.people.list()).map(it => it.name).sorted()
      == ["Ann", "Owner", "Owner 2"]
  })
}

test "two trees can't share a name, and nor can two jobs" with scenarios {
  play(() => {
    owner = planted().owner
    for name in ["old pine", "Old  Pine", "Old\u{3000}Pine"] {
      expect owner.send(Server.trees.add(TreeDetails { name, species: "Black pine" })) fails e
        and e.message == "There's already a tree with that name."
    }

    expect add_job(owner, "REPOTTING ", [2, 3], 30) fails e
      and e.message == "There's already a job with that name."
  })
}

test "a retired job and an archived tree keep their names" with scenarios {
  play(() => {
    garden = misted()
    garden.set_retired(garden.repotting, true)
    garden.set_archived(garden.maple, true)
    expect garden.change_job(garden.pruning, job => job.name = "repotting") fails e
      and (e.message == "There's already a job with that name." and e.field == "name")
    expect garden.change_tree(garden.pine, tree => tree.name = "momiji") fails e
      and (e.message == "There's already a tree with that name." and e.field == "name")
    expect garden.job(garden.pruning).details.name == "Pruning"
    expect garden.tree(garden.pine).details.name == "Old Pine"
  })
}

// ## However it's typed

// Each part of one name, in the ways that it can be typed.
const spellings: List<List<Text>> = [
  ["", " ", "\u{3000}"],
  ["Ō", "ō", "O\u{304}"],
  ["miya", "MIYA", "ｍｉｙａ"],
  ["", " ", "  ", "\u{3000}", "\u{a0}", "\n"],
  ["モミジ", "ﾓﾐｼﾞ", "モミシ\u{3099}"],
  ["1", "１"],
  ["", " ", "\u{3000}"],
]

const unseen: List<Text> = [
  "",
  "\u{200b}",
  "\u{ad}",
  "\u{200e}",
  "\u{2060}",
  "\u{3164}",
  "\u{fe0f}",
  "\u{7f}",
  "\u{2800}",
]

// Unicode's white space.
const spaces = "\t\n\u{b}\u{c}\r \u{85}\u{a0}\u{1680}\u{2000}\u{2001}\u{2002}\u{2003}\u{2004}\u{2005}\u{2006}\u{2007}\u{2008}\u{2009}\u{200a}\u{2028}\u{2029}\u{202f}\u{205f}\u{3000}"

// These change the order in which the letters round them are drawn.
const reordering = "\u{202a}\u{202b}\u{202c}\u{202d}\u{202e}\u{2066}\u{2067}\u{2068}\u{2069}"

data Choice { spelling: u8, then_unseen: u8 }

fn spelled(choices: [Choice]) -> Text {
  var name = ""
  for i, ways in spellings {
    choice = choices.get(i) else Choice { spelling: 0, then_unseen: 0 }
    name.add(ways[Int(choice.spelling) % ways.size] + unseen[Int(choice.then_unseen) % unseen.size])
  }

  name
}

// Whether the owner can add one more of this kind with this name.
fn is_added(edit db: State, kind: Kind, name: Str, minute: Int) -> Bool {
  var tx = saved_state.fake_tx("owner", Moment.from_ms(60_000 * minute), Role.owner.rank())
  match kind {
    :person => account.set_name(edit db, tx.new_id(), name)
    :job => _ = jobs.add(edit db, edit tx, JobDetails { name, months: [3], rest_days: 0 })
    :tree => _ = trees.add(edit db, edit tx, TreeDetails { name, species: "Maple" })
  } catch _ {
    return false
  }

  true
}

test "a name is taken however it's typed, and leaves others free" (
  kind: Kind,
  first: List<Choice>,
  second: List<Choice>,
) {
  var db = State {}
  expect is_added(edit db, kind, spelled(first), 0)
  expect not is_added(edit db, kind, spelled(second), 1)
  for i, other in [
    "Ōmiya モミジ2", "Ōmiya モミジ12", "Omiya モミジ1", "Ōmiya もみじ1", "Ōmiya モミシ1",
  ] {
    expect is_added(edit db, kind, other, 2 + i)
  }
}

// Saves a name for "a", which is there already, and says whether that was accepted. It edits a
// job's or a tree's note too, and with `is_put_aside` retires or archives it.
fn is_saved_as(edit db: State, kind: Kind, name: Str, is_put_aside: Bool = false) -> Bool {
  var after = copy db, tx = saved_state.fake_tx("owner", Moment.from_ms(0), Role.owner.rank())
  (job, tree) = (db.jobs.get("a")?.details else never, db.trees.get("a")?.details else never)
  job_edit = Edit.of(job, JobDetails { ..job, name, guidance: "Edited" })
  tree_edit = Edit.of(tree, TreeDetails { ..tree, name, notes: "Edited" })
  match (kind, is_put_aside) {
    (:person, _) => account.set_name(edit after, "a", name)
    (:job, false) => _ = jobs.update(edit after, edit tx, "a", job_edit)
    (:job, true) => _ = jobs.set_retired(edit after, edit tx, "a", true, job_edit)
    (:tree, false) => _ = trees.update(edit after, edit tx, "a", tree_edit)
    (:tree, true) => _ = trees.set_archived(edit after, edit tx, "a", true, tree_edit)
  } catch _ {
    return false
  }

  saved_state.run_rules(db, after, edit tx)
  expect tx.broken_rule is none
  db = after
  true
}

// A person, a job and a tree under each of the ids "a" and "b", as any release may have saved them.
fn named(a: Str, b: Str) -> State {
  var db = State {}
  for (id, name) in [("a", a), ("b", b)] {
    db.names.insert(id, name)
    db.jobs.insert(id, Job { details: JobDetails { name, months: [3], rest_days: 0 } })
    db.trees.insert(id, Tree { details: TreeDetails { name, species: "Pine" } })
  }

  db
}

fn is_refused(kind: Kind, name: Str) -> Bool {
  var db = named("Kenji", "Yui")
  not (is_added(edit db, kind, name, 0) or is_saved_as(edit db, kind, name))
}

test "nothing that's drawn as a blank makes a name differ, or makes a name by itself" {
  kind = each(Kind.all)
  for blank in unseen + spaces.chars.map(char => "{char}") {
    for name in ["{blank}Yui", "Y{blank}ui", "Yui{blank}", "{blank}\u{3164}", "\u{2800}{blank}"] {
      expect is_refused(kind, name)
    }

    expect not is_refused(kind, "Yu{blank}mi")
  }
}

test "no name may reorder its letters" {
  kind = each(Kind.all)
  for char in reordering.chars {
    for name in ["{char}Mori", "Mo{char}ri", "Mori{char}"] { expect is_refused(kind, name) }
  }
}

test "a name that's already saved stays, and blocks no other edit" {
  (kind, name) = (each(Kind.all), each("Pine1", "\u{3164}", "\u{202e}iuY"))
  var db = named(name, "Pine 1")
  expect is_saved_as(edit db, kind, name, is_put_aside: each(false, true))

  // Once it's given up, it's held to the rules like any other.
  expect is_saved_as(edit db, kind, "Pine 2") and not is_saved_as(edit db, kind, name)
}
