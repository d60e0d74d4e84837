// What the Record form's button does, which depends on how its question about a rest was answered.
import calls { Seen }
import time { Date }
import ../../src/outlook { Outlook }
import ../../src/recording { Work }
import ../../src/requests
import ./rest_question { Choice, clash_numbers }
import ./trying_again

pub table Step | label: Str           | done: Str {
  record       | "Record it"          | "The work has been recorded."
  approve      | "Approve and record" | "The work has been approved and recorded."
  ask          | "Ask the owner"      | "You've asked. Please wait for the owner's answer."
  report       | "Report it"          | "The work is in the journal, for the owner to review."
}

// Returns none until the person has answered the form's question about a rest.
pub fn next_step(outlook: Outlook, today: Date, choice: Choice?, approved: List<Int>) -> Step? {
  // Whatever happens to the rests meanwhile, work that's said not to be done isn't recorded.
  claim if choice is some(:ask) { result is none | some(:ask) }

  match (outlook.hurdle, choice) {
    (:owners_approval, some(:ask)) if outlook.day == today => :ask
    (_, some(:ask)) => none
    (:no_rest | :has_leave, _) => :record
    (:own_approval, _) if approved == clash_numbers(outlook) => :approve
    (:owners_approval, some(:report)) => :report
    else => none
  }
}

pub fn take_step(step: Step, work: Work, approved: List<Int>) {
  if step is :ask {
    _ = await Server.requests.ask(work.tree_id, work.job_id, work.note)
    return
  }

  await trying_again.save(
    work.tree_id,
    work.job_id,
    is_for_today: not work.is_day_chosen,
    () => match step {
      // allow(unchecked-edit): `approved` is what she ticked, and no refresh changes it.
      :approve => await Server.recording.record_in_rest(work, Seen.of(approved))
      :report => await Server.recording.report(work)
      else => await Server.recording.record(work)
    },
  )
}
