// The requests and the reports that are put to the owner. Everyone can read them, so that two
// helpers don't ask for the same thing.
import time { Date }
import server/backend { Now, User }
import ./access
import ./account
import ./journal { Clash, ListedEntry }
import ./outlook { Outlook }
import ./planning
import ./promises
import ./requests { Stage }
import ./rests
import ./roles { Role }
import ./state { Request, State, Symbol }

pub data ListedRequest {
  key id: Text,
  tree_id: Text,
  tree: Text,
  job: Text,
  symbol: Symbol,
  asker: Text,
  asked_on: Date,
  reason: Text,
  reply: Text,
  stage: Stage,
  is_mine: Bool,
  may_withdraw: Bool,
}

// A request that still matters, with what the work would mean if it were done today.
pub data OpenRequest { request: ListedRequest, outlook: Outlook }

// Work that's already done, with the earlier entries that it clashed with.
pub data Report { tree_id: Text, tree: Text, entry: ListedEntry, clashes: List<Clash> }

pub data Inbox {
  today: Date,
  may_answer: Bool,
  reports: List<Report>,
  later_report_count: Int,  // of those that get a card once earlier ones are answered
  open: List<OpenRequest>,
  closed: List<ListedRequest>,  // the latest, newest first
}

const closed_limit = 30

// Each report's card may name every one before it, so the cards would otherwise grow with the
// square of a tree's reports.
const report_cards_per_tree = 10

export query contents(user: User, db: State, now: Now) -> Inbox {
  claim if succeeds {
    every card in result.open { promises.is_request_card(db, planning.today(now), card) }
  }

  claim if succeeds {
    every card in result.reports { promises.is_report_card(db, card) }
  }

  // No leave is out of the owner's reach. Any that could be used is open, for her to take back.
  claim if succeeds and user.role >= Role.owner.rank() {
    every id: Text {
      if db.requests.row(id) is some(saved)
          and promises.is_good_leave(db, saved, planning.today(now)) {
        result.open.any(card => card.request.id == id and card.request.may_withdraw)
      }
    }
  }

  today = planning.today(now)
  var open = List<OpenRequest>(), closed = List<ListedRequest>()
  all_requests = access.requests(db, user)
  for id, saved in all_requests {
    invariant every card in open { promises.is_request_card(db, today, card) }
    invariant every done: Text {
      if user.role >= Role.owner.rank()
          and not _rest.has(done)
          and db.requests.row(done) is some(leave)
          and promises.is_good_leave(db, leave, today) {
        open.any(card => card.request.id == done and card.request.may_withdraw)
      }
    }

    request = listed(db, user, id, saved, today)
    if request.stage is :waiting | :approved | :on_hold | :overtaken {
      card = OpenRequest {
        request,
        outlook: outlook.of_work(user, db, now, saved.tree_id, saved.job_id, today),
      }

      prove promises.is_request_card(db, today, card)
      open.push(card)
    } else {
      closed.push(request)
    }
  }

  closed.reverse()
  closed.truncate(closed_limit)
  waiting = access.waiting_reports(db, user)
  reports = first_of_each_tree(waiting).map(key => report(db, key.0, key.1))
  Inbox {
    today,
    may_answer: access.may_approve(user),
    reports,
    later_report_count: waiting.size - reports.size,
    open,
    closed,
  }
}

fn first_of_each_tree(keys: [(Text, Int)]) -> List<(Text, Int)> {
  var first = List<(Text, Int)>(), counts = Map<Text, Int>()
  for key in keys {
    edit taken = counts.get_or_insert(key.0, 0)
    if taken < report_cards_per_tree {
      taken += 1
      first.push(key)
    }
  }

  first
}

// How many things this person should act on: questions for the owner, and leave for anyone else.
// Every screen waits for this, so it builds no cards.
export query count(user: User, db: State, now: Now) -> Int {
  (today, all_requests) = (planning.today(now), access.requests(db, user))
  if access.may_approve(user) {
    access.waiting_reports(db, user).size
      + all_requests.count((_, it) => requests.stage_of(db, it, today) is :waiting)
  } else {
    all_requests.count(
      (_, it) => it.asker_id == user.id and requests.stage_of(db, it, today) is :approved
    )
  }
}

fn listed(db: State, user: User, id: Str, request: Request, today: Date) -> ListedRequest {
  job = access.job_of(db, request.job_id)
  ListedRequest {
    id,
    tree_id: request.tree_id,
    tree: access.tree(db, request.tree_id).details.name,
    job: job.name,
    symbol: job.symbol,
    asker: account.name_of(db, request.asker_id),
    asked_on: request.asked_on,
    reason: request.reason,
    reply: request.reply,
    stage: requests.stage_of(db, request, today),
    is_mine: request.asker_id == user.id,
    may_withdraw: access.withdrawal_refusal(user.id, user.role, request) is none,
  }
}

fn report(db: State, tree_id: Str, number: Int) -> Report {
  claim if succeeds { promises.is_report_card(db, result) }

  entry = access.entry(db, tree_id, number)
  earlier = rests.clashes(db, tree_id, entry.day, entry.rest_end).filter(other => other < number)
  Report {
    tree_id,
    tree: access.tree(db, tree_id).details.name,
    entry: journal.listed(db, number, entry),
    clashes: journal.numbered(db, tree_id, earlier),
  }
}
