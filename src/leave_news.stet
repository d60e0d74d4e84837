// Mails the holder of leave when it ends early, is put on hold or is good again. Those stages come
// from other rows than the request's own, so this runs as a part of every change.
import time { Date }
import server/saved_state { Tx }
import ./access
import ./notices
import ./planning
import ./promises
import ./requests { Stage }
import ./state { Request, State }
import ./wording

type News = on_hold | good_again | ended

// Leave that has lapsed can still be overtaken, if its rest was crossed out and another begins.
table news_of(was: Stage, now: Stage, is_end_mailed: Bool) -> News? {
  :approved                        | :on_hold   | _     => :on_hold
  :on_hold                         | :approved  | _     => :good_again
  :approved or :on_hold or :lapsed | :overtaken | false => :ended
  _                                | _          | _     => none
}

// A mail that has to go to the holder of this leave.
data Letter { request_id: Text, news: News }

pub fn tell_holders(before: State, edit after: State, edit tx: Tx) {
  // Nobody is left believing in leave that has stopped.
  claim every id: Text {
    if promises.is_leave_stopped(before, old after, id, planning.today(tx.now))
        and before.requests.row(id) is some(leave)
        and not leave.is_end_mailed {
      promises.unsent_count(after, leave.asker_id)
        > promises.unsent_count(old after, leave.asker_id)
    }
  }

  claim only_adds_news(before, old after, after, planning.today(tx.now))
  claim if is_same_garden(before, old after) {
    identical(after.unsent_mail, (old after).unsent_mail)
  }

  today = planning.today(tx.now)
  letters = letters_to_send(before, after, today)
  spec start = after
  for done, letter in letters {
    invariant only_adds_news(before, start, after, today)
    invariant if done == 0 { identical(after.unsent_mail, start.unsent_mail) }
    invariant every user_id: Text {
      promises.unsent_count(after, user_id) >= promises.unsent_count(start, user_id)
    }

    invariant every told in letters[..done] {
      start.requests.row(told.request_id) is some(leave)
        and promises.unsent_count(after, leave.asker_id)
          > promises.unsent_count(start, leave.asker_id)
    }

    leave = after.requests.get(letter.request_id) else panic("requests are never removed")
    text = text_of(after, leave, letter.news, today)
    notices.tell_asker(edit after, edit tx, leave.asker_id, text)
    if letter.news is :ended {
      after.requests.put(letter.request_id, Request { ..leave, is_end_mailed: true })
    }
  }
}

// What the rules about saved data need to know: mail is only added, and all that can happen to a
// request is that overtaken leave is noted as mailed.
spec fn only_adds_news(before: State, start: State, end: State, today: Date) -> Bool {
  (every key: (Text, Int) {
    if start.unsent_mail.row(key) is some(text) { end.unsent_mail.row(key) == text }
  })
    and every id: Text {
      end.requests.row(id) == start.requests.row(id)
        or (is_ended(before, start, id, today)
          and start.requests.row(id) is some(leave)
          and end.requests.row(id) == Request { ..leave, is_end_mailed: true })
    }
}

spec fn is_ended(before: State, after: State, id: Str, today: Date) -> Bool {
  before.requests.row(id)?.status is some(:approved(_, _))
    and after.requests.row(id) is some(leave)
    and promises.is_overtaken(after, leave, today)
}

spec fn is_same_garden(before: State, after: State) -> Bool {
  identical(before.entries, after.entries)
    and identical(before.jobs, after.jobs)
    and identical(before.trees, after.trees)
}

fn letters_to_send(before: State, after: State, today: Date) -> List<Letter> {
  claim every id: Text {
    if promises.is_leave_stopped(before, after, id, today)
        and before.requests.row(id)?.is_end_mailed == false {
      result.any(letter => letter.request_id == id)
    }
  }

  claim every letter in result {
    if letter.news is :ended { is_ended(before, after, letter.request_id, today) }
  }

  claim if is_same_garden(before, after) { result.is_empty() }

  ids = before.requests.all_by(it => it.leave).keys()
  ids.filter_map(id => Letter { request_id: id, news: try news_for(before, after, id, today) })
}

fn news_for(before: State, after: State, id: Str, today: Date) -> News? {
  claim if promises.is_leave_stopped(before, after, id, today)
      and before.requests.row(id)?.is_end_mailed == false {
    result is not none
  }

  claim if is_same_garden(before, after) { result is none }
  claim if result is some(:ended) {
    after.requests.row(id) is some(ended) and promises.is_overtaken(after, ended, today)
  }

  was = before.requests.get(id) else panic("the walk has just found it")
  leave = after.requests.get(id) else panic("requests are never removed")

  // Finding a stage reads the tree's journal, which an unrelated change needn't wait for.
  (tree_id, job_id) = (leave.tree_id, leave.job_id)
  if before.entry_count(tree_id) == after.entry_count(tree_id)
      and access.is_needed(before, tree_id, job_id) == access.is_needed(after, tree_id, job_id) {
    return none
  }

  (old_stage, stage) =
    (requests.stage_of(before, was, today), requests.stage_of(after, leave, today))
  news_of(old_stage, stage, leave.is_end_mailed)
}

fn text_of(db: State, leave: Request, news: News, today: Date) -> Text {
  about = "Your leave for {wording.work(db, leave.tree_id, leave.job_id)}"
  match news {
    :on_hold =>
      "{about} is on hold, because the owner has put the job or the tree aside. Please wait."
    :good_again =>
      "{about} is good again, through {wording.day(requests.last_day(db, leave.tree_id, today))}."
    :ended => {
      latest = db.entries.get((leave.tree_id, db.entry_count(leave.tree_id)))
        else panic("only a new entry ends leave")
      cause = access.job_of(db, latest.job_id).name
      "{about} has ended, because {cause} began a new rest. You have to ask again."
    }
  }
}
