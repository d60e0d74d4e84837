import calls { Seen }
import server/scenarios { Checkpoint, checkpoint, last_as_reply, wait }
import ./helpers { planted, yui_asks }
import ./main { play }
import ./recording
import ./requests

with scenarios

fn last_mail_to(name: Str, since: Checkpoint) -> List<Text> {
  wait(20s)
  last_as_reply(since.outgoing_calls("MAIL {name}@example.com")).body
    .lines()
    .map(line => Text(line))
}

test "the owner is mailed a request, and the helper her answer" {
  play(() => {
    (garden, since) = (planted(), checkpoint())
    id = yui_asks(garden)
    expect last_mail_to("owner", since) == [
      "Yui asks for leave to do Feeding on Old Pine, which is resting.",
      "",
      "https://app.example/approvals",
    ]

    verb = each("approved", "declined", "taken back")
    if verb == "declined" {
      garden.owner.send(Server.requests.decline(id, ""))
    } else {
      garden.owner.send(Server.requests.approve(id, Seen.of([1]), ""))
    }

    wait(20s)
    if verb == "taken back" { garden.owner.send(Server.requests.withdraw(id)) }
    expect last_mail_to("yui", since)[0].starts_with("The owner has {verb}")
    expect since.outgoing_calls("MAIL kenji@example.com").is_empty()
  })
}

test "the owner is mailed a report, but not ordinary work" {
  play(() => {
    (garden, since) = (planted(), checkpoint())
    _ = garden.kenji.send(Server.recording.report(garden.warned_work(garden.repotting)))
    _ = garden.yui.send(Server.recording.report(garden.warned_work(garden.wiring)))
    expect last_mail_to("owner", since)[0]
      == "Yui reports having done Wiring on Old Pine during a rest."
    expect since.outgoing_calls("MAIL").size == 1
  })
}

test "the owner is told of work on a resting tree that's dated before the rest" {
  play(() => {
    (garden, since) = (planted(), checkpoint())
    _ = garden.kenji.send(Server.recording.record(garden.warned_work(garden.repotting)))
    feeding = garden.warned_work(garden.feeding, "2027-02-28")
    _ = garden.yui.send(each(Server.recording.record(feeding), Server.recording.report(feeding)))
    wait(20s)
    expect since.outgoing_calls("MAIL").map(sent => sent.header("subject"))
      == ["Work was recorded during a rest"]
    expect last_mail_to("owner", since) == [
      "Yui has recorded Feeding on Old Pine for February 28, 2027, while the tree is resting.",
      "",
      "https://app.example/trees/{garden.pine}",
    ]
  })
}
