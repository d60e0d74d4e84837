// The earliest date for every job on one tree, and what doing each of them today would cost.
import icons { Icon }
import locale
import ../../share/frequencies
import ../../share/seasons
import ../../src/plans { JobPlan, TreePlan }
import ./consequences { Delays }
import ./job_marks { JobMark }
import ./own_settings_dialog { OwnSettingsDialog }
import ./record_dialog { RecordDialog }
import ./timeline { MonthScale, Timeline, TimelineKey }
import ./wording

pub view JobRows(plan: TreePlan, may_edit: Bool) {
  <section class="stack">
    <header><h2>"When each job can be done"</h2><TimelineKey/></header>
    if plan.jobs.is_empty() {
      <p class="empty">
        "This tree has no jobs. The owner defines them under " <a href="/jobs">"Jobs"</a> "."
      </p>
    } else {
      <div class="job-rows">
        <div class="job-row scale"><div class="strip"><MonthScale today={plan.today}/></div></div>
        for job in plan.jobs { <JobRow plan={plan} job={job} may_edit={may_edit}/> }
      </div>
    }
  </section>
}

view JobRow(plan: TreePlan, job: JobPlan, may_edit: Bool) {
  live details = job.details
  live is_today = job.earliest == plan.today
  var is_recording = false
  var is_editing = false

  <div class="job-row" class.today={@is_today}>
    <div class="what">
      <JobMark symbol={@details.symbol}/>
      <div>
        <h3>{@details.name}</h3>
        <small>
          <Setting words={seasons.describe(@details.months)} is_own={job.own.months is not none}/>
          " · "
          <Setting words={wording.rest(@details.rest_days)} is_own={job.own.rest_days is not none}/>
        </small>
        <small>
          <Setting
            words={frequencies.describe(@details.frequency)}
            is_own={job.own.frequency is not none}
          />
        </small>
        if job.last_done is some(day) { <small>"Last done {wording.day(day, plan.today)}"</small> }
        if job.due > plan.today {
          <small>"Due again {wording.day(job.due, plan.today)}"</small>
        }
      </div>
      if may_edit {
        <button
          class="ghost icon"
          aria-label="Own settings for {@details.name}"
          on.click={@is_editing = true}
        >
          <Icon name={icons.pencil}/>
        </button>
      }
    </div>
    <div class="strip"><Timeline plan={plan} job={job}/></div>
    <div class="when">
      <strong>
        if @is_today { "Today" } else { {locale.date(job.earliest)} }
      </strong>
      <small>{why(plan, job)}</small>
    </div>
    <button
      class={if @is_today { "primary" } else { "ghost" }}
      aria-label="Record {@details.name}"
      on.click={@is_recording = true}
    >
      "Record"
    </button>
    <Delays delays={job.delays} today={plan.today} cause="Doing this today"/>
  </div>
  if @is_recording {
    <RecordDialog plan={plan} job={job} on.close={@is_recording = false}/>
  }
  if @is_editing {
    <OwnSettingsDialog tree={plan.tree} job={job} on.close={@is_editing = false}/>
  }
}

view Setting(words: Str, is_own: Bool) {
  if is_own { <b class="own">"{words} (its own)"</b> } else { {words} }
}

// What the job is waiting for, or else how long there is to do it.
fn why(plan: TreePlan, job: JobPlan) -> Text {
  if job.earliest == plan.today {
    end = job.season_end else return "Any time of year"
    return "Season ends {wording.day(end, plan.today)}"
  }

  if job.waits_until_due { return "Not due yet" }
  if plan.rest?.rest_end == job.earliest { "When the rest ends" } else { "When its season opens" }
}
