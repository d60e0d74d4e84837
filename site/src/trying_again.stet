// A press that repeats an unanswered one is given that one's answer, and saves nothing. That's only
// right while the first entry is still the one that the person means, so the server is asked.
import calls
import locale
import notices
import ../../share/refusals { not_saved }
import ../../src/journal

// By tree id and job id, how many tries there have been since one was known to have worked.
var tries = Map<(Text, Text), Int>()

pub fn count_try(tree_id: Text, job_id: Text) { @tries.get_or_insert((tree_id, job_id), 0) += 1 }

// `send` records the work, and gives its entry's number. This fails unless that entry stands.
pub fn save(
  tree_id: Text,
  job_id: Text,
  is_for_today: Bool,
  send: fn() -> Int fails calls.CallError,
) {
  count_try(tree_id, job_id)
  number = await send()
  if @tries.get((tree_id, job_id)) != 1 { await check_stands(tree_id, number, is_for_today) }
  _ = @tries.swap_remove((tree_id, job_id))
}

fn check_stands(tree_id: Text, number: Int, is_for_today: Bool) {
  fate = await Server.journal.fate(tree_id, number) catch _ { fail calls.refusal(:uncertain) }
  reason = match fate {
    :crossed_out => "has since been crossed out"
    :other_day(day) if is_for_today => "is for {locale.date(day, :long)}, and the day has changed"
    :todays | :other_day(_) => return
  }

  // Stet has just said that the earlier try was saved, and on a phone that would cover this.
  for notice in notices.all.filter(it => it.kind is :saved) { notice.choose(:dismiss) }
  fail calls.invalid(
    not_saved("The entry from your earlier try {reason}. Try again to make a new one.")
  )
}
