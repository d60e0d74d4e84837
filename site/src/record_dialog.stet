// The form for recording work, which first says what that work would mean for the tree.
import calls { Seen }
import time { Date }
import widgets/dialog
import widgets/toasts
import ../../src/outlook { Outlook }
import ../../src/plans { JobPlan, TreePlan }
import ../../src/recording { Note, Work }
import ../../src/requests
import ./consequences { Consequences }
import ./job_marks { JobMark }
import ./layout { Field }
import ./trying_again

// What a helper chooses to do about a rest.
type Choice = ask | report

// What the form's button does.
table Step | label: Str           | done: Str {
  record   | "Record it"          | "The work has been recorded."
  approve  | "Approve and record" | "The work has been approved and recorded."
  ask      | "Ask the owner"      | "You've asked. Please wait for the owner's answer."
  report   | "Report it"          | "The work is in the journal, for the owner to review."
}

pub view RecordDialog(plan: TreePlan, job: JobPlan, on.close) {
  var shown_day: Date? = plan.today
  var is_day_chosen = false
  var choice: Choice? = none

  // The entries whose rests the owner has ticked. If another rest begins, her tick no longer fits.
  var approved = List<Int>()
  live outlook = Server.outlook.of_work(plan.tree.id, job.id, @shown_day else plan.today)
  live is_ahead = (@shown_day else plan.today) > plan.today
  live step = if @outlook is some(outlook) and not @is_ahead {
    next_step(outlook, plan.today, @choice, @approved)
  } else {
    none
  }

  task follow_today {
    run while not @is_day_chosen
    restart on plan.today

    @shown_day = plan.today
  }

  fn save(day: Date, note: Note) {
    (some(taken), some(shown)) = (@step, @outlook) else return
    warned = consequences.warned_of(shown.delays)
    work = Work {
      tree_id: plan.tree.id,
      job_id: job.id,
      day,
      is_day_chosen: @is_day_chosen,
      note,
      warned,
    }

    if taken is :ask {
      _ = await Server.requests.ask(plan.tree.id, job.id, note)
    } else {
      await trying_again.save(
        plan.tree.id,
        job.id,
        is_for_today: not work.is_day_chosen,
        () => match taken {
          // allow(unchecked-edit): `approved` is what she ticked, and no refresh changes it.
          :approve => await Server.recording.record_in_rest(work, Seen.of(@approved))
          :report => await Server.recording.report(work)
          else => await Server.recording.record(work)
        },
      )
    }

    toasts.show(taken.done, kind: :success)
    await on.close()
  }

  <dialog.Dialog aria-label="Record work" class="wide-dialog" on.close={on.close()}>
    // allow(unchecked-edit): this adds an entry, and only suggests today's date.
    <form key={job.id} on.submit={await save(form)}>
      <header class="row">
        <JobMark symbol={job.details.symbol}/>
        <hgroup><h2>{job.details.name}</h2><p>{plan.tree.details.name}</p></hgroup>
      </header>
      if not job.details.guidance.is_blank() { <p class="muted written">{job.details.guidance}</p> }
      <Field
        label="Day"
        name="day"
        type="date"
        value={edit @shown_day}
        on.input={@is_day_chosen = true}
        required
      />
      if @is_ahead {
        <p class="alert warning">"That day hasn't come yet. Record work once it's done."</p>
      } else if @outlook is some(outlook) {
        <Consequences outlook={outlook} job={job} today={plan.today}/>
        match outlook.hurdle {
          :no_rest if outlook.will_be_marked => <p class="alert warning">
            "This tree is resting now, so the owner will be told. The entry will be marked “Recorded during a rest”."
          </p>
          :no_rest => {}
          :has_leave => <p class="alert success">"The owner has given you leave to do this."</p>
          :own_approval => <OwnersTick clashes={numbers(outlook)} approved={edit @approved}/>
          :owners_approval => <HelpersChoice
            may_ask={outlook.day == plan.today}
            choice={edit @choice}
          />
        }
        if @choice is some(:ask) and outlook.hurdle is not :owners_approval {
          <p class="alert">"There's no need to ask now. Record the work once it's done."</p>
          <div><button type="button" on.click={@choice = none}>"It's done"</button></div>
        }
      }
      <div>
        <label>
          if @step is some(:ask) { "Why can't it wait?" } else { "Note" }
          <textarea name="note"></textarea>
        </label>
      </div>
      <footer>
        <button type="button" on.click={on.close()}>"Cancel"</button>
        <button class="primary" disabled={@step is none}>{(@step else :record).label}</button>
      </footer>
    </form>
  </dialog.Dialog>
}

// Returns none until the person has answered the form's question about a rest.
fn next_step(outlook: Outlook, today: Date, choice: Choice?, approved: List<Int>) -> Step? {
  // Whatever happens to the rests meanwhile, work that's said not to be done isn't recorded.
  claim if choice is some(:ask) { result is none | some(:ask) }

  match (outlook.hurdle, choice) {
    (:owners_approval, some(:ask)) if outlook.day == today => :ask
    (_, some(:ask)) => none
    (:no_rest | :has_leave, _) => :record
    (:own_approval, _) if approved == numbers(outlook) => :approve
    (:owners_approval, some(:report)) => :report
    else => none
  }
}

fn numbers(outlook: Outlook) -> List<Int> { outlook.clashes.map(entry => entry.number) }

view OwnersTick(clashes: List<Int>, edit approved: List<Int>) {
  <label>
    <input
      type="checkbox"
      checked={@approved == clashes}
      on.change={@approved = if checked { clashes } else { [] }}
    />
    "I approve this work during the rest"
  </label>
}

// It's too late to ask about a day that has passed.
view HelpersChoice(may_ask: Bool, edit choice: Choice?) {
  <fieldset>
    <legend>"Only the owner can approve work during a rest"</legend>
    if may_ask {
      <label>
        <input type="radio" name="choice" checked={@choice == :ask} on.change={@choice = :ask}/>
        "I haven't done it yet, so ask her first"
      </label>
    }
    <label>
      <input type="radio" name="choice" checked={@choice == :report} on.change={@choice = :report}/>
      "It's already done, so report it to her"
    </label>
  </fieldset>
}
