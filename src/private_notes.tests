import test_tabs
import server/scenarios { anonymous }
import server/two_worlds
import ./account { signed_in }
import ./helpers { on, planted }
import ./jobs { JobDetails }
import ./main { play }
import ./people { invited }
import ./outlook
import ./recording { Work }
import ./samples
import ./trees { TreeDetails }

with scenarios

test "the owner keeps a note that nobody else is shown" with test_tabs {
  play(() => {
    garden = planted()
    tab = garden.owner.open_tab("/trees/{garden.pine}")
    tab.type("Private note", "¥180,000 in Ōmiya")
    tab.click("Save note")
    tab.reload()
    expect tab.value("Private note") == "¥180,000 in Ōmiya" and tab.is_visible("For your eyes only")

    teacher = invited("Mori", :teacher).0
    expect not teacher.open_tab("/trees/{garden.pine}").is_visible("For your eyes only")
    expect teacher.send(Server.private_notes.of_tree(garden.pine)) fails e and e.kind is :forbidden
    expect teacher.send(Server.private_notes.save(garden.pine, Edit.of("", "Mine"))) fails e
      and e.kind is :forbidden
  })
}

test "nothing that anyone else reads or does tells them that there's a note" {
  set_time_limit(5m)
  two_worlds.run(play, worlds => {
    (owner, (teacher, teacher_id)) = (signed_in("owner"), invited("Mori", :teacher))
    pine = owner.send(Server.trees.add(TreeDetails { name: "Pine", species: "Pine" }))
    job_id = owner.send(Server.jobs.add(JobDetails { name: "Wiring", months: [3], rest_days: 14 }))
    _ = worlds.secretly(owner: owner, outsiders: [teacher, anonymous()], () => {
      owner.post_call(Server.private_notes.save(pine, Edit.of("", "valuable")))
    })

    // The test can't make up these calls by itself. The saves would succeed on a right guess.
    work = Work { tree_id: pine, job_id, day: on("2027-03-01") }
    for outsider in [teacher, anonymous()] {
      for guess in ["", "valuable"] {
        _ = outsider.post_call(Server.private_notes.save(pine, Edit.of(guess, "Mine")))
      }

      _ = outsider.post_call(Server.recording.record(work))
      _ = outsider.post_call(Server.outlook.of_work(pine, job_id, work.day))
      _ = outsider.post_call(Server.people.set_role(teacher_id, :helper))
      _ = outsider.post_call(Server.samples.add_usual_jobs())
      _ = outsider.post_call(Server.samples.add_sample_trees())
    }
  })
}
