// What the owner can put in an empty garden: some usual jobs, and trees to try the app with.
import calls
import time { Date }
import server/backend { Tx }
import ./access
import ./planning
import ./recording { Work }
import ./rests
import ./rules
import ./state { Job, JobDetails, State, Tree, TreeDetails }

// These suit the Kantō plain, and are only a start for the owner to correct.
const usual_jobs: List<JobDetails> = [
  JobDetails {
    name: "Repotting",
    symbol: :shovel,
    months: [2, 3],
    rest_days: 45,
    frequency: :years(3),
    guidance: "Just as the buds swell. Keep it out of wind and frost afterward.",
  },
  JobDetails {
    name: "Hard pruning",
    symbol: :scissors,
    months: [11, 12, 1, 2, 3],
    rest_days: 60,
    frequency: :years(1),
    guidance: "Seal any cut that's wider than a pencil.",
  },
  JobDetails {
    name: "Wiring",
    symbol: :wire,
    months: [10, 11, 12, 1, 2, 3],
    rest_days: 21,
    frequency: :years(1),
    guidance: "Don't bend a branch on a frosty morning.",
  },
  JobDetails {
    name: "Pinching",
    symbol: :sprout,
    months: [4, 5, 6, 7, 8, 9],
    rest_days: 14,
    guidance: "Take back the strongest new shoots with your fingers.",
  },
  JobDetails {
    name: "Candle cutting",
    symbol: :scissors,
    months: [6, 7],
    rest_days: 75,
    frequency: :years(1),
    guidance: "For strong black and red pines only.",
  },
  JobDetails {
    name: "Leaf thinning",
    symbol: :leaf,
    months: [5, 6, 7, 8],
    rest_days: 40,
    frequency: :years(1),
    guidance: "Leave the stalks on, and give it afternoon shade.",
  },
  JobDetails {
    name: "Feeding",
    symbol: :water,
    months: [4, 5, 6, 9, 10],
    rest_days: 0,
    frequency: :days(21),
    guidance: "A few cakes near the rim of the pot.",
  },
]

// Its last visit was `days_ago`, and it never needs the jobs that have these names.
data Sample { details: TreeDetails, skips: List<Text>, days_ago: Int }

const sample_trees: List<Sample> = [
  Sample {
    details: TreeDetails {
      name: "Grandfather's Pine",
      species: "Japanese black pine",
      notes: "About seventy years old. Never touch the bark low on the trunk, which flakes.",
    },
    skips: ["Leaf thinning"],
    days_ago: 9,
  },
  Sample {
    details: TreeDetails {
      name: "Little Ember",
      species: "Deshōjō maple",
      foliage: :deciduous,
      notes: "Scorches easily. Move it under the shade cloth from July.",
    },
    skips: ["Candle cutting"],
    days_ago: 70,
  },
  Sample {
    details: TreeDetails {
      name: "First Light",
      species: "Ume plum",
      style: :slanting,
      foliage: :blossom,
      notes: "The old wood is brittle.",
    },
    skips: ["Candle cutting", "Leaf thinning"],
    days_ago: 80,
  },
  Sample {
    details: TreeDetails { name: "Chichibu Falls", species: "Shimpaku juniper", style: :cascade },
    skips: ["Candle cutting", "Leaf thinning"],
    days_ago: 3,
  },
  Sample {
    details: TreeDetails {
      name: "The Avenue",
      species: "Zelkova",
      style: :broom,
      foliage: :deciduous,
    },
    skips: ["Candle cutting", "Wiring"],
    days_ago: 95,
  },
  Sample {
    details: TreeDetails { name: "The Poet", species: "Japanese red pine", style: :literati },
    skips: ["Leaf thinning"],
    days_ago: 85,
  },
]

export mutation add_usual_jobs(edit db: State, edit tx: Tx) {
  access.check_owner(tx, "add a job")
  if db.jobs.size() > 0 { fail calls.invalid("This garden already has jobs.") }
  for details in usual_jobs { db.jobs.insert(tx.new_id(), Job { details }) }
}

export mutation add_sample_trees(edit db: State, edit tx: Tx) {
  access.check_owner(tx, "add a tree")
  if db.trees.size() > 0 { fail calls.invalid("This garden already has trees.") }
  if db.jobs.size() == 0 { add_usual_jobs(edit db, edit tx) }
  jobs = db.jobs.all().to_map()
  var past_work = List<Work>()
  for sample in sample_trees {
    (id, needed) = (tx.new_id(), needed_by(sample, jobs))
    skipped_jobs = jobs.keys().filter(job_id => not needed.has(job_id))
    db.trees.insert(id, Tree { details: TreeDetails { ..sample.details, skipped_jobs } })
    past_work += history(id, needed, planning.today(tx.now - 24h * sample.days_ago))
  }

  spec earlier = db.entries
  for work in past_work {
    invariant identical(db.requests, (old db).requests)
    invariant (tx.user_id, tx.role, tx.now) == ((old tx).user_id, (old tx).role, (old tx).now)

    // The journal's rules are proved from these: old entries stay, and each new one is true and
    // runs into no earlier one.
    invariant every key: (Text, Int) {
      if earlier.row(key) is not none {
        db.entries.row(key) == earlier.row(key)
      } else if db.entries.row(key) is some(entry) {
        rules.is_true(db, tx, key.0, entry)
          and entry.approval is :not_needed
          and not entry.is_marked
      }
    }

    invariant every key: (Text, Int) {
      if earlier.row(key) is none and db.entries.row(key) is some(entry) {
        key.1 <= db.entries.count_in(:under(key.0)) and every number: Int {
          if db.entries.row((key.0, number)) is some(other)
              and (number < key.1 or earlier.row((key.0, number)) is not none) {
            not rests.clash(other, entry.day, entry.rest_end)
          }
        }
      }
    }

    // Each is numbered after the old ones.
    invariant every id: Text {
      db.entries.count_in(:under(id)) >= earlier.count_in(:under(id))
    }

    invariant every key: (Text, Int) {
      if earlier.row(key) is none and db.entries.row(key) is not none {
        key.1 > earlier.count_in(:under(key.0))
      }
    }

    recording.record_outside_rests(edit db, edit tx, work)
  }
}

fn needed_by(sample: Sample, jobs: Map<Text, Job>) -> Map<Text, Job> {
  var needed = copy jobs
  needed.retain((_, job) => not job.is_retired and not sample.skips.has(job.details.name))
  needed
}

// A year of work that keeps to every season and rest. On a visit each month, the tree gets the job
// that has waited longest.
fn history(tree_id: Str, jobs: Map<Text, Job>, last_visit: Date) -> List<Work> {
  var done = List<Work>(), ready: Date? = none
  for months_ago in reverse 0..12 {
    day = last_visit.plus_months(-months_ago) else continue
    if day < (ready else day) { continue }
    var in_season = jobs.keys().filter(id => jobs[id].details.months.has(day.month))

    // The last visit begins a rest, so that there's one to look at.
    if months_ago == 0 { in_season.retain(id => jobs[id].details.rest_days > 0) }
    job_id =
      in_season.min_by(id => done.find_last_where(work => work.job_id == id) else -1) else continue
    done.push(Work { tree_id, job_id, day, is_day_chosen: true })
    ready = planning.rest_end(day, jobs[job_id].details.rest_days)
  }

  done
}
