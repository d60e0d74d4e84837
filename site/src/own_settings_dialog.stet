// The dialog in which the owner gives one tree its own settings for a job.
import editing { Draft }
import widgets/dialog
import ../../share/frequencies
import ../../share/seasons
import ../../src/jobs
import ../../src/own_settings
import ../../src/plans { JobPlan }
import ../../src/trees { ListedTree }
import ./job_marks { JobMark }
import ./setting_fields { CountField, FrequencyField, MonthsField, RestField }
import ./wording

pub view OwnSettingsDialog(tree: ListedTree, job: JobPlan, on.close) {
  var draft = Draft.of(job.own)
  live all_jobs = Server.jobs.list()
  live usual = (@all_jobs else []).first_where(it => it.id == job.id)?.details

  <dialog.Dialog aria-label="Own settings" class="wide-dialog" on.close={on.close()}>
    <form
      edits={edit @draft}
      key={(tree.id, job.id)}
      on.submit={
        await Server.own_settings.update(tree.id, job.id, form)
        await on.close()
      }
    >
      <header class="row">
        <JobMark symbol={job.details.symbol}/>
        <hgroup><h2>{job.details.name}</h2><p>{tree.details.name}</p></hgroup>
      </header>
      <p class="muted">
        "Whatever you don't tick follows the job, even if you change the job later."
      </p>
      <Choice
        label="Its own months"
        usual={@usual.map(it => seasons.describe(it.months))}
        checked={edit @draft.months}
      />
      if @draft.months.is_on() {
        <MonthsField>
          view box(month) {
            <input type="checkbox" value={month} checked={edit @draft.months}/>
          }
        </MonthsField>
      }
      <Choice
        label="Its own rest"
        usual={@usual.map(it => wording.rest(it.rest_days))}
        checked={edit @draft.rest_days}
      />
      if @draft.rest_days.is_on() {
        // Emptying the field would otherwise untick its box, and take the field away.
        <RestField value={edit @draft.rest_days} on.input={@draft.rest_days.switch(true)}/>
      }
      <Choice
        label="Its own frequency"
        usual={@usual.map(it => frequencies.describe(it.frequency))}
        checked={edit @draft.frequency}
        on.change={
          // The select has no blank option, so it begins at the frequency that applies now.
          if checked and @draft.frequency.value() is none {
            @draft.frequency.set(job.details.frequency)
          }
        }
      />
      if @draft.frequency.is_on() {
        <FrequencyField value={edit @draft.frequency}>
          if @draft.frequency.days.is_on() {
            <CountField unit="Days" value={edit @draft.frequency.days}/>
          }
          if @draft.frequency.years.is_on() {
            <CountField unit="Years" value={edit @draft.frequency.years}/>
          }
        </FrequencyField>
      }
      <footer>
        <button type="button" on.click={on.close()}>"Cancel"</button>
        <button class="primary">"Save settings"</button>
      </footer>
    </form>
  </dialog.Dialog>
}

// A box to tick for one setting, with what the job itself has.
view Choice(label: Str, usual: Text?, ...input) {
  <div class="row own-choice">
    <label><input type="checkbox" .../>{label}</label>
    if usual is some(words) { <small class="muted end">"The job: {words}"</small> }
  </div>
}
