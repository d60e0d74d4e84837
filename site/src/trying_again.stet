// A press that repeats an unanswered one is given that one's answer, and saves nothing. That's only
// right while the first entry is still the one that the person means, so the server is asked.
import calls
import locale
import notices
import ../../share/refusals { not_saved }
import ../../src/journal

// A first press gets an answer of its own. A repeated one may get an earlier press's.
type Press = first | repeated

// By tree id and job id, the latest press for work that isn't yet known to have been saved. It's
// kept after any failure, since that try or one before it may still be unanswered.
var unsettled = Map<(Text, Text), Press>()

// `send` records the work, and gives its entry's number. This fails unless that entry stands.
pub fn save(
  tree_id: Text,
  job_id: Text,
  is_for_today: Bool,
  send: fn() -> Int fails calls.CallError,
) {
  work = (tree_id, job_id)
  @unsettled[work] = if @unsettled.has(work) { :repeated } else { :first }
  number = await send()

  // This is read after the wait, since there may have been another press meanwhile.
  is_own_answer = @unsettled.get(work) is some(:first)
  if not is_own_answer { await check_stands(tree_id, number, is_for_today) }
  _ = @unsettled.swap_remove(work)
}

// For a press that sends nothing, because a `save` of that work is still waiting. In an outage that
// may have been since yesterday, and its answer is now this press's too.
pub fn join_waiting_save(tree_id: Text, job_id: Text) { @unsettled[(tree_id, job_id)] = :repeated }

fn check_stands(tree_id: Text, number: Int, is_for_today: Bool) {
  fate = await Server.journal.fate(tree_id, number) catch _ { fail calls.refusal(:uncertain) }
  reason = match fate {
    :crossed_out => "has since been crossed out"
    :other_day(day) if is_for_today => "is for {locale.date(day, :long)}, and the day has changed"
    :todays | :other_day(_) => return
  }

  // Stet has just said that the earlier try was saved, and on a phone that would cover this.
  for notice in notices.all.filter(it => it.kind is :saved) { notice.choose(:dismiss) }
  fail calls.invalid(
    not_saved("The entry from your earlier try {reason}. Try again to make a new one.")
  )
}
