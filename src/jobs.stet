// The kinds of work, which the owner defines.
import calls { Edit }
import server/backend { Tx, User }
import ./access
import ./names
import ./state { Job, State }

pub type JobDetails = state.JobDetails
pub type Symbol = state.Symbol

pub data NamedTree { key id: Text, name: Text }

pub data ListedJob {
  key id: Text,
  details: JobDetails,
  is_retired: Bool,
  own_trees: List<NamedTree>,  // the unarchived trees that have their own settings for it
}

export query list(user: User, db: State) -> List<ListedJob> {
  growing = access.trees(db, user)
    .filter((_, tree) => not tree.is_archived)
    .map((id, tree) => NamedTree { id, name: tree.details.name })
  access.jobs(db, user).map((id, job) => ListedJob {
    id,
    details: job.details,
    is_retired: job.is_retired,
    own_trees: growing.filter(tree => db.own_settings.has((tree.id, id))),
  })
}

export mutation add(edit db: State, edit tx: Tx, details: JobDetails) -> Text {
  access.check_owner(tx, "add a job")
  id = tx.new_id()
  names.check(db, :job, id, details.name)
  db.jobs.insert(id, Job { details })
  id
}

// Rests that have already begun keep their length, since each entry has its own end.
export mutation update(
  edit db: State,
  edit tx: Tx,
  id: Text,
  change: Edit<JobDetails>,
) -> JobDetails {
  access.check_owner(tx, "change a job")
  var job = access.job(db, id)
  job.details = change.over(job.details)
  names.check(db, :job, id, job.details.name)
  db.jobs.put(id, job)
  job.details
}

// This is done from the job's dialog, so it saves what was typed there too.
export mutation set_retired(
  edit db: State,
  edit tx: Tx,
  id: Text,
  is_retired: Bool,
  change: Edit<JobDetails>,
) -> JobDetails {
  access.check_owner(tx, "retire a job or bring it back")
  details = update(edit db, edit tx, id, change)
  db.jobs.put(id, Job { details, is_retired })
  details
}
