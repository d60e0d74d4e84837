// The form for recording work, which first says what that work would mean for the tree.
import time { Date }
import widgets/dialog
import widgets/toasts
import ../../src/outlook
import ../../src/plans { JobPlan, TreePlan }
import ../../src/recording { Note, Work }
import ./consequences { Consequences }
import ./day_field { Day, DayField }
import ./job_marks { JobMark }
import ./record_steps { next_step, take_step }
import ./rest_question { Choice, RestQuestion }

pub view RecordDialog(plan: TreePlan, job: JobPlan, on.close) {
  var work_day = Day { shown: plan.today }
  var choice: Choice? = none
  var approved = List<Int>()
  live outlook = Server.outlook.of_work(plan.tree.id, job.id, @work_day.shown else plan.today)
  live is_ahead = (@work_day.shown else plan.today) > plan.today
  live step = if @outlook is some(outlook) and not @is_ahead {
    next_step(outlook, plan.today, @choice, @approved)
  } else {
    none
  }

  fn save(day: Date, note: Note) {
    (some(taken), some(shown)) = (@step, @outlook) else return
    work = Work {
      tree_id: plan.tree.id,
      job_id: job.id,
      day,
      is_day_chosen: @work_day.is_chosen,
      note,
      warned: consequences.warned_of(shown.delays),
    }

    await take_step(taken, work, @approved)
    toasts.show(taken.done, kind: :success)
    await on.close()
  }

  <dialog.Dialog aria-label="Record work" class="wide-dialog" on.close={on.close()}>
    // allow(unchecked-edit): this adds an entry, so Day isn't a saved value that it could undo.
    <form key={job.id} on.submit={await save(form)}>
      <header class="row">
        <JobMark symbol={job.details.symbol}/>
        <hgroup><h2>{job.details.name}</h2><p>{plan.tree.details.name}</p></hgroup>
      </header>
      if not job.details.guidance.is_blank() { <p class="muted written">{job.details.guidance}</p> }
      <DayField today={plan.today} day={edit @work_day}/>
      if @is_ahead {
        <p class="alert warning">"That day hasn't come yet. Record work once it's done."</p>
      } else if @outlook is some(outlook) {
        <Consequences outlook={outlook} job={job} today={plan.today}/>
        <RestQuestion
          outlook={outlook}
          today={plan.today}
          choice={edit @choice}
          approved={edit @approved}
        />
      }
      <div>
        <label>
          if @step is some(:ask) { "Why can't it wait?" } else { "Note" }
          <textarea name="note"></textarea>
        </label>
      </div>
      <footer>
        <button type="button" on.click={on.close()}>"Cancel"</button>
        <button class="primary" disabled={@step is none}>{(@step else :record).label}</button>
      </footer>
    </form>
  </dialog.Dialog>
}
