// The dialogs in which the owner defines a job.
import editing { Draft }
import widgets/dialog
import ../../src/jobs { JobDetails, ListedJob, Symbol }
import ./job_marks { JobMark }
import ./layout { Field }
import ./setting_fields { CountField, FrequencyField, MonthsField, RestField }

pub view NewJobDialog(on.close) {
  var draft = Draft<JobDetails>.blank()

  <dialog.Dialog aria-label="Add a job" class="wide-dialog" on.close={on.close()}>
    <form
      edits={edit @draft}
      key={0}
      on.submit={
        _ = await Server.jobs.add(form)
        await on.close()
      }
    >
      <h2>"Add a job"</h2>
      <JobFields job={edit @draft}/>
      <footer>
        <button type="button" on.click={on.close()}>"Cancel"</button>
        <button class="primary">"Save job"</button>
      </footer>
    </form>
  </dialog.Dialog>
}

pub view EditJobDialog(job: ListedJob, on.close) {
  var draft = Draft.of(job.details)

  <dialog.Dialog aria-label="Edit a job" class="wide-dialog" on.close={on.close()}>
    <form
      edits={edit @draft}
      key={job.id}
      on.submit={
        await Server.jobs.update(job.id, form)
        await on.close()
      }
    >
      <h2>"Edit a job"</h2>
      <JobFields job={edit @draft}/>
      <footer>
        <button
          type="button"
          class="ghost aside"
          on.click={
            await Server.jobs.set_retired(job.id, not job.is_retired, form)
            await on.close()
          }
        >
          if job.is_retired { "Bring this job back" } else { "Retire this job" }
        </button>
        <button type="button" on.click={on.close()}>"Cancel"</button>
        <button class="primary">"Save job"</button>
      </footer>
    </form>
  </dialog.Dialog>
}

view JobFields(edit job: Draft<JobDetails>) {
  <Field label="Name" value={edit @job.name} required autofocus/>
  <MonthsField>
    view box(month) {
      <input type="checkbox" value={month} checked={edit @job.months}/>
    }
  </MonthsField>
  <RestField value={edit @job.rest_days}/>
  <FrequencyField value={edit @job.frequency}>
    if @job.frequency.days.is_on() { <CountField unit="Days" value={edit @job.frequency.days}/> }
    if @job.frequency.years.is_on() {
      <CountField unit="Years" value={edit @job.frequency.years}/>
    }
  </FrequencyField>
  <fieldset>
    <legend>"Mark"</legend>
    <div class="choices">
      for symbol in Symbol.all {
        <label>
          <input type="radio" aria-label={symbol.name} value={symbol} checked={edit @job.symbol}/>
          <JobMark symbol={symbol}/>
        </label>
      }
    </div>
  </fieldset>
  <div><label>"Guidance for helpers" <textarea value={edit @job.guidance}></textarea></label></div>
}
