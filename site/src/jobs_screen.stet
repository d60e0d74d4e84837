// The kinds of work, each with its months, its rest and its frequency.
import icons { Icon }
import ../../share/frequencies
import ../../share/seasons
import ../../src/account
import ../../src/jobs { ListedJob }
import ../../src/samples
import ./job_forms { EditJobDialog, NewJobDialog }
import ./job_marks { JobMark, MonthStrip }
import ./layout { Shell }

view JobsScreen() at "/jobs" in Shell {
  live me = await Server.account.me()
  live all_jobs = await Server.jobs.list()
  var is_adding = false

  <title>"Jobs"</title>
  <header>
    <hgroup>
      <h1>"Jobs"</h1>
      <p>
        "The months that suit each kind of work, how long a tree rests afterward, and how often it's wanted."
      </p>
    </hgroup>
    if @me.is_owner {
      <button class="primary" on.click={@is_adding = true}>
        <Icon name={icons.plus}/>"Add a job"
      </button>
    }
  </header>
  if @all_jobs.is_empty() {
    <div class="empty">
      <h2>"No jobs yet"</h2>
      <p>"The owner adds each kind of work here, such as repotting or pruning."</p>
      if @me.is_owner {
        <button on.click={await Server.samples.add_usual_jobs()}>
          "Start with the usual jobs"
        </button>
      }
    </div>
  }
  <div class="cards">
    for job in @all_jobs.sorted_by(job => job.is_retired) {
      <JobCard job={job} may_edit={@me.is_owner}/>
    }
  </div>
  if @is_adding { <NewJobDialog on.close={@is_adding = false}/> }
}

view JobCard(job: ListedJob, may_edit: Bool) {
  live details = job.details
  var is_editing = false

  <article class="card stack job-card" class.retired={job.is_retired}>
    <header class="row">
      <JobMark symbol={@details.symbol}/>
      <h2>{@details.name}</h2>
      if job.is_retired { <span class="badge">"Retired"</span> }
      if may_edit {
        <button
          class="ghost icon end"
          aria-label="Edit {@details.name}"
          on.click={@is_editing = true}
        >
          <Icon name={icons.pencil}/>
        </button>
      }
    </header>
    <MonthStrip season={@details.months} symbol={@details.symbol}/>
    <dl class="facts">
      <div><dt>"Season"</dt><dd>{seasons.describe(@details.months)}</dd></div>
      <div>
        <dt>"Rest afterward"</dt>
        <dd>
          if @details.rest_days == 0 {
            "None"
          } else {
            {@details.rest_days.with_noun("day", "days")}
          }
        </dd>
      </div>
      <div><dt>"How often"</dt><dd>{frequencies.describe(@details.frequency)}</dd></div>
    </dl>
    if not job.own_trees.is_empty() {
      <p class="own-trees">
        <span class="muted">"Own settings on "</span>
        for i, tree in job.own_trees {
          if i > 0 { ", " }
          <a href="/trees/{tree.id}">{tree.name}</a>
        }
      </p>
    }
    if not @details.guidance.is_blank() { <p class="muted written">{@details.guidance}</p> }
  </article>
  if @is_editing {
    <EditJobDialog job={job} on.close={@is_editing = false}/>
  }
}
