// Every job on every tree in one table, for planning a day's work or the teacher's visit.
import fields
import icons { Icon }
import locale
import time { Date }
import extra/data_table { DataTable }
import ../../src/jobs { Symbol }
import ../../src/plans { GardenPlan }
import ./job_marks { JobLabel }
import ./layout { Shell }

data Line {
  id: Text,
  tree_id: Text,
  tree: Text,
  job: Text,
  symbol: Symbol,
  earliest: Date,
  season_end: Date?,
  last_done: Date?,
  delayed_jobs: Text,
}

Line is fields.Fields

// Among those with one date, the job whose season ends first comes first.
fn lines_of(garden: GardenPlan) -> List<Line> {
  lines = garden.trees.flat_map(plan => plan.jobs.map(job => Line {
    id: "{plan.tree.id} {job.id}",
    tree_id: plan.tree.id,
    tree: plan.tree.details.name,
    job: job.details.name,
    symbol: job.details.symbol,
    earliest: job.earliest,
    season_end: job.season_end,
    last_done: job.last_done,
    delayed_jobs: job.delays.map(delay => delay.job).join(", "),
  }))

  lines.sorted_by(line => (line.season_end is none, line.season_end else line.earliest))
}

view ScheduleScreen() at "/schedule" in Shell {
  live garden = await Server.plans.of_garden()
  live columns = [
    data_table.column("tree", "Tree", filter: true),
    data_table.column("job", "Job", filter: true),
    data_table.column("earliest", "Earliest date"),
    data_table.column("season_end", "Season ends"),
    data_table.column("last_done", "Last done"),
    data_table.column("delayed_jobs", "Today, would delay", searchable: false),
  ]
  live table =
    data_table.table(lines_of(@garden), line => line.id, @columns, default_sort: "earliest")

  <title>"Schedule"</title>
  <header>
    <hgroup>
      <h1>"Schedule"</h1>
      <p>
        "The earliest date for every job on every tree, and which others would miss their season if it were done today."
      </p>
    </hgroup>
  </header>
  <DataTable table={@table} label="Schedule">
    view cell(line, field) {
      <Cell line={line} field={field} today={@garden.today}/>
    }
  </DataTable>
}

view Cell(line: Line, field: Str, today: Date) {
  match field {
    "tree" => <a class="row-link" href="/trees/{line.tree_id}">{line.tree}</a>
    "job" => <JobLabel name={line.job} symbol={line.symbol}/>
    "earliest" => if line.earliest == today {
      <strong class="rested">"Today"</strong>
    } else {
      {locale.date(line.earliest)}
    }
    "season_end" => if line.season_end is some(day) { {locale.date(day)} } else { "All year" }
    "last_done" => if line.last_done is some(day) {
      {locale.date(day)}
    } else {
      <span class="muted">"Not yet"</span>
    }
    else => if not line.delayed_jobs.is_empty() {
      <span
        class="labeled"
        class.resting={line.earliest == today}
        class.muted={line.earliest != today}
      >
        <Icon name={icons.triangle_alert}/>{line.delayed_jobs}
      </span>
    }
  }
}
