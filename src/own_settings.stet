// The months, rest or frequency that the owner gives one tree for a job, in place of the job's.
import calls { Edit }
import server/backend { Tx }
import ./access
import ./promises
import ./state { JobDetails, State, TreeJob }

pub type OwnSettings = state.OwnSettings

// The job as it applies on this tree. Whatever the tree hasn't set follows the job.
pub fn applied(db: State, tree_id: Str, job_id: Str, job: JobDetails) -> JobDetails {
  own = access.own_settings(db, tree_id, job_id)
  JobDetails {
    ..job,
    months: own.months else job.months,
    rest_days: own.rest_days else job.rest_days,
    frequency: own.frequency else job.frequency,
  }
}

export mutation update(
  edit db: State,
  edit tx: Tx,
  tree_id: Text,
  job_id: Text,
  change: Edit<OwnSettings>,
) -> OwnSettings {
  claim if succeeds { promises.own(db, tree_id, job_id) == result }
  claim db.own_settings.differs_only_at((old db).own_settings, (tree_id, job_id))

  // Entries, and so rests, are left alone, and so are leave and the mail.
  claim identical(db, State { ..old db, own_settings: db.own_settings })

  access.check_owner(tx, "change a tree's own settings")
  _ = access.tree(db, tree_id)
  _ = access.job(db, job_id)
  own = change.over(access.own_settings(db, tree_id, job_id))
  if own == OwnSettings {} {
    db.own_settings.remove((tree_id, job_id))
  } else {
    db.own_settings.put((tree_id, job_id), TreeJob { own })
  }

  own
}
