// The form for recording work, which first says what that work would mean for the tree.
import icons { Icon }
import locale
import time { Date }
import widgets/dialog
import widgets/toasts
import ../../share/seasons
import ../../src/journal { ListedEntry }
import ../../src/outlook { Outlook }
import ../../src/plans { JobPlan, TreePlan }
import ../../src/recording { Note, Work }
import ./job_marks { JobMark }
import ./job_rows { Delays }
import ./layout { Field }
import ./wording

pub view RecordDialog(plan: TreePlan, job: JobPlan, on.close) {
  var chosen_day: Date? = plan.today
  live outlook =
    Server.outlook.of_work(plan.tree.id, job.id, min(@chosen_day else plan.today, plan.today))

  fn save(day: Date, note: Note) {
    await Server.recording.record(Work { tree_id: plan.tree.id, job_id: job.id, day, note })
    toasts.show("{job.details.name} has been recorded.", kind: :success)
    await on.close()
  }

  <dialog.Dialog aria-label="Record work" class="wide-dialog" on.close={on.close()}>
    <form key={job.id} on.submit={await save(form)}>
      <header class="row">
        <JobMark symbol={job.details.symbol}/>
        <hgroup><h2>{job.details.name}</h2><p>{plan.tree.details.name}</p></hgroup>
      </header>
      if not job.details.guidance.is_blank() { <p class="muted written">{job.details.guidance}</p> }
      <Field label="Day" name="day" type="date" value={edit @chosen_day} required/>
      <div><label>"Note" <textarea name="note" autofocus></textarea></label></div>
      if @outlook is some(outlook) {
        <Consequences outlook={outlook} job={job} today={plan.today}/>
      }
      <footer>
        <button type="button" on.click={on.close()}>"Cancel"</button>
        <button class="primary" disabled={@outlook?.clashes.is_empty() != true}>"Record it"</button>
      </footer>
    </form>
  </dialog.Dialog>
}

view Consequences(outlook: Outlook, job: JobPlan, today: Date) {
  <div class="consequences" role="status">
    if not outlook.clashes.is_empty() {
      <Clashes clashes={outlook.clashes} day={outlook.day} today={today}/>
    }
    if not job.details.months.has(outlook.day.month) {
      <p class="out-of-season">
        <Icon name={icons.calendar_x}/>
        "{locale.month_name(outlook.day.month)} is out of season for this job, which suits {seasons.describe(job.details.months)}."
      </p>
    }
    <Delays delays={outlook.delays} today={today} cause="This"/>
    if outlook.ready_on > today {
      <p class="rest-ahead">
        <Icon name={icons.moon}/>
        "Afterward the tree rests until {wording.day(outlook.ready_on, today)}."
      </p>
    }
  </div>
}

// The entries that work on `day` runs into.
pub view Clashes(clashes: List<ListedEntry>, day: Date, today: Date) {
  <ul class="clashes">
    for entry in clashes {
      <li>
        "{entry.author} recorded " <b>{entry.job}</b> " for {wording.day(entry.day, today)}, "
        if entry.day <= day {
          "so the tree rests until {wording.day(entry.ready_on, today)}."
        } else {
          "which would fall in the rest after this job."
        }
      </li>
    }
  </ul>
}
