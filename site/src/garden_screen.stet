// The first screen, with a card for each tree.
import icons { Icon }
import locale
import time { Date }
import ../../src/account
import ../../src/plans { Delay, JobPlan, TreePlan }
import ../../src/trees { ListedTree }
import ./bonsai { Bonsai }
import ./consequences
import ./first_steps { FirstSteps }
import ./layout { Shell }
import ./rest_status { RestStatus }
import ./ticking_off { Tick }
import ./tree_forms { NewTreeDialog }
import ./wording

view GardenScreen() at "/" in Shell {
  live me = await Server.account.me()
  live garden = await Server.plans.of_garden()
  live growing = @garden.trees.filter(plan => not plan.tree.is_archived)
  live resting_count = @growing.count(plan => plan.rest is not none)
  var is_adding = false

  <title>"The garden"</title>
  <header>
    <hgroup>
      <h1>"The garden"</h1>
      <p>
        {locale.date(@garden.today, :full)}
        if not @growing.is_empty() {
          " · {@growing.size.with_noun("tree", "trees")}, {@resting_count} resting"
        }
      </p>
    </hgroup>
    if @me.is_owner {
      <button class="primary" on.click={@is_adding = true}>
        <Icon name={icons.plus}/>"Add a tree"
      </button>
    }
  </header>
  if @garden.trees.is_empty() {
    <FirstSteps is_owner={@me.is_owner}/>
  }
  <div class="cards">
    for plan in @growing key plan.tree.id { <TreeCard plan={plan}/> }
  </div>
  <ArchivedTrees archived={@garden.trees.filter(plan => plan.tree.is_archived)}/>
  if @is_adding { <NewTreeDialog on.close={@is_adding = false}/> }
}

view TreeCard(plan: TreePlan) {
  live tree = plan.tree

  // The rows move after Done, so a double tap's second half may land on another job's button, or
  // on the link that covers the card.
  action ignore_taps() {
    skip if running

    await sleep(500ms)
  }

  fn press_done(tick: Tick, job: JobPlan) {
    if ignore_taps.running { return }
    ignore_taps()
    ticking_off.tap(tick, consequences.warned_of(job.delays))
  }

  <article class="card tree-card">
    <div class="alcove"><Bonsai tree={@tree.details} month={plan.today.month}/></div>
    <hgroup>
      <h2>
        <a href="/trees/{@tree.id}" on.click={if ignore_taps.running { event.prevent_default() }}>
          {@tree.details.name}
        </a>
      </h2>
      <p>{@tree.details.species}</p>
    </hgroup>
    <RestStatus plan={plan}/>
    <ul class="next-jobs" tabindex="-1">
      for job in plan.jobs.sorted_by(job => job.earliest) {
        <JobLine tree={@tree} job={job} today={plan.today} on.done={press_done(value, job)}/>
      }
    </ul>
  </article>
}

view JobLine(tree: ListedTree, job: JobPlan, today: Date, on.done: Tick) {
  live what = "{job.details.name} on {tree.details.name}"
  live tick = Tick { tree_id: tree.id, job_id: job.id, what: @what }
  live warning_id: HtmlName = "warning-{tree.id}-{job.id}"

  <li class="tint-{job.details.symbol.name}">
    <span>{job.details.name}</span>
    if job.earliest == today {
      <strong class="end">"Today"</strong>
      <button
        aria-label="Done: {@what}"
        aria-describedby={if not job.delays.is_empty() { @warning_id }}
        aria-busy={ticking_off.tick_off.running_for(@tick)}
        on.click={on.done(@tick)}
      >
        "Done"
      </button>

      // Done skips the form, so this is the only warning that comes first.
      if not job.delays.is_empty() {
        <small class="warning" id={@warning_id}>
          <Icon name={icons.triangle_alert}/>"Would make {losses(job.delays)}"
        </small>
      }
    } else {
      <span class="end muted">{wording.day(job.earliest, today)}</span>
    }
  </li>
}

fn losses(delays: [Delay]) -> Text {
  delays.map(it => "{it.job} miss its season and wait until {locale.date(it.to)}").join(", and ")
}

view ArchivedTrees(archived: List<TreePlan>) {
  if not archived.is_empty() {
    <details>
      <summary>"Archived trees ({archived.size})"</summary>
      <ul class="list">
        for plan in archived key plan.tree.id {
          <li><a href="/trees/{plan.tree.id}">{plan.tree.details.name}</a></li>
        }
      </ul>
    </details>
  }
}
