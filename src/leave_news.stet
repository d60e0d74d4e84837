// Mails the holder of leave when it ends early, is put on hold or is good again. Those stages come
// from other rows than the request's own, so this runs as a part of every change.
import time { Date }
import server/saved_state { Tx }
import ./access
import ./notices
import ./planning
import ./requests { Stage }
import ./state { Request, State }
import ./wording

type News = on_hold | good_again | ended

// Leave that has lapsed can still be overtaken, if its rest was crossed out and another begins.
table news_of(was: Stage, now: Stage, is_end_mailed: Bool) -> News? {
  :approved                        | :on_hold   | _     => :on_hold
  :on_hold                         | :approved  | _     => :good_again
  :approved or :on_hold or :lapsed | :overtaken | false => :ended
  _                                | _          | _     => none
}

pub fn tell_holders(before: State, edit after: State, edit tx: Tx) {
  if has_same_garden(before, after) { return }
  today = planning.today(tx.now)
  for id in before.requests.all_by(it => it.leave_lapses).after(today).keys() {
    was = before.requests.get(id) else panic("the walk has just found it")
    leave = after.requests.get(id) else panic("requests are never removed")
    (old_stage, stage) =
      (requests.stage_of(before, was, today), requests.stage_of(after, leave, today))
    news = news_of(old_stage, stage, leave.is_end_mailed) else continue
    text = text_of(after, leave, news, today)
    notices.tell_asker(edit after, edit tx, leave.asker_id, text)
    if news is :ended {
      after.requests.put(id, Request { ..leave, is_end_mailed: true })
    }
  }
}

// Finding a stage reads a tree's journal, which most changes needn't wait for.
fn has_same_garden(before: State, after: State) -> Bool {
  after.entries.all_changes(before.entries, (_, _, _) => false)
    and after.jobs.all_changes(before.jobs, (_, _, _) => false)
    and after.trees.all_changes(before.trees, (_, _, _) => false)
}

fn text_of(db: State, leave: Request, news: News, today: Date) -> Text {
  about = "Your leave for {wording.work(db, leave.tree_id, leave.job_id)}"
  match news {
    :on_hold =>
      "{about} is on hold, because the owner has put the job or the tree aside. Please wait."
    :good_again =>
      "{about} is good again, through {wording.day(requests.last_day(db, leave.tree_id, today))}."
    :ended => {
      latest = db.entries.get((leave.tree_id, db.entry_count(leave.tree_id)))
        else panic("only a new entry ends leave")
      cause = access.job_of(db, latest.job_id).name
      "{about} has ended, because {cause} began a new rest. You have to ask again."
    }
  }
}
