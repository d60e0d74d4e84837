// The kinds of work, each with its months and its rest.
import ../../share/seasons
import ../../src/jobs { ListedJob }
import ./job_marks { JobMark, MonthStrip }
import ./layout { Shell }

view JobsScreen() at "/jobs" in Shell {
  live all_jobs = await Server.jobs.list()

  <title>"Jobs"</title>
  <header>
    <hgroup>
      <h1>"Jobs"</h1>
      <p>"The months that suit each kind of work, and how long a tree rests afterward."</p>
    </hgroup>
  </header>
  if @all_jobs.is_empty() {
    <div class="empty">
      <h2>"No jobs yet"</h2>
      <p>"The owner adds each kind of work here, such as repotting or pruning."</p>
    </div>
  }
  <div class="cards">
    for job in @all_jobs { <JobCard job={job}/> }
  </div>
}

view JobCard(job: ListedJob) {
  live details = job.details

  <article class="card stack job-card">
    <header class="row"><JobMark symbol={@details.symbol}/><h2>{@details.name}</h2></header>
    <MonthStrip season={@details.months} symbol={@details.symbol}/>
    <dl class="facts">
      <div><dt>"Season"</dt><dd>{seasons.describe(@details.months)}</dd></div>
      <div>
        <dt>"Rest afterward"</dt>
        <dd>
          if @details.rest_days == 0 {
            "None"
          } else {
            {@details.rest_days.with_noun("day", "days")}
          }
        </dd>
      </div>
    </dl>
    if not @details.guidance.is_blank() { <p class="muted written">{@details.guidance}</p> }
  </article>
}
