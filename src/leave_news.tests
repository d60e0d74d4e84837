// Kenji repots the pine on March 1 in each scene, so it rests through March 30.
import calls { Seen }
import server/scenarios { TestClient, checkpoint, wait }
import ./helpers { Garden, mail_to, planted }
import ./main { play }
import ./recording
import ./requests
import ./jobs

with scenarios

// Gives each of these people leave to prune the pine, and lets the mail about that arrive.
fn give_leave(garden: Garden, holders: [TestClient]) {
  garden.kenji.send(Server.recording.record(garden.work(garden.repotting)))
  for holder in holders {
    id = holder.send(Server.requests.ask(garden.pine, garden.pruning, ""))
    garden.owner.send(Server.requests.approve(id, Seen.of([1]), ""))
  }

  wait(20s)
}

fn ended(work: Str, cause: Str) -> Text {
  "Your leave for {work} has ended, because {cause} began a new rest. You have to ask again."
}

fn on_hold(work: Str) -> Text {
  "Your leave for {work} is on hold, because the owner has put the job or the tree aside. Please wait."
}

test "a helper is mailed when the owner's own work ends their leave" {
  play(() => {
    garden = planted()
    give_leave(garden, [garden.yui])
    since = checkpoint()
    garden.owner.send(Server.recording.record_in_rest(garden.work(garden.repotting), Seen.of([1])))
    expect mail_to("yui", since) == [ended("Pruning on Old Pine", "Repotting")]
  })
}

test "a helper is mailed to wait when their job is retired" {
  play(() => {
    garden = planted()
    give_leave(garden, [garden.yui])
    since = checkpoint()
    garden.owner.send(Server.jobs.set_retired(garden.pruning, true))
    expect mail_to("yui", since) == [on_hold("Pruning on Old Pine")]
  })
}
