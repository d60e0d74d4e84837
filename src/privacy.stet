// Proves that no query tells anyone but the owner anything about her private notes, not even that
// there is one. Nothing calls this code.
import time { Date }
import extra/data_table { Query, ServerPage }
import server/backend { Now, User }
import server/private_rows { Private }
import ./account
import ./advice
import ./garden_journal
import ./inbox
import ./jobs
import ./journal
import ./outlook
import ./plans
import ./private_notes
import ./roles { Role }
import ./state { PrivateNote, State }

// Every query that reads the State and that a helper can call. Add a case for each new one.
pub type Question =
  | me
  | has_owner
  | advice(tree_id: Text)
  | garden_journal(Query)
  | inbox
  | inbox_count
  | jobs
  | journal(tree_id: Text)
  | entry_fate(tree_id: Text, number: Int)
  | outlook(tree_id: Text, job_id: Text, day: Date)
  | tree_plan(tree_id: Text)
  | garden_plan
  | private_note(tree_id: Text)

type Reply =
  | me(account.Me)
  | has_owner(Bool)
  | advice(advice.TreeAdvice)
  | garden_journal(ServerPage<garden_journal.Line>)
  | inbox(inbox.Inbox)
  | inbox_count(Int)
  | jobs(List<jobs.ListedJob>)
  | journal(journal.TreeJournal)
  | entry_fate(journal.Fate)
  | outlook(outlook.Outlook)
  | tree_plan(plans.TreePlan)
  | garden_plan(plans.GardenPlan)
  | private_note(Text)

fn reply_to(user: User, db: State, now: Now, question: Question) -> Reply {
  match question {
    :me => :me(account.me(user, db))
    :has_owner => :has_owner(account.has_owner(db))
    :advice(id) => :advice(advice.of_tree(user, db, id))
    :garden_journal(query) => :garden_journal(garden_journal.page(user, db, query))
    :inbox => :inbox(inbox.contents(user, db, now))
    :inbox_count => :inbox_count(inbox.count(user, db, now))
    :jobs => :jobs(jobs.list(user, db))
    :journal(id) => :journal(journal.of_tree(user, db, now, id))
    :entry_fate(id, number) => :entry_fate(journal.fate(user, db, now, id, number))
    :outlook(id, job_id, day) => :outlook(outlook.of_work(user, db, now, id, job_id, day))
    :tree_plan(id) => :tree_plan(plans.of_tree(user, db, now, id))
    :garden_plan => :garden_plan(plans.of_garden(user, db, now))
    :private_note(id) => :private_note(private_notes.of_tree(user, db, id))
  }
}

// A refusal could give a note away too, so it's compared like a reply.
type Outcome<E> = replied(Reply) | refused(E)

fn outcome<E>(ask: fn() -> Reply fails E) -> Outcome<E> {
  :replied(ask() catch refusal { return :refused(refusal) })
}

// Writing, changing or removing a note makes no difference to what anyone else is told.
pub fn a_note_changes_no_reply(
  edit db: State,
  user: User,
  now: Now,
  question: Question,
  tree_id: Str,
  note: Private<PrivateNote>?,
) -> ProofOnly<Bool> fails nothing {
  claim result

  // This doesn't call `roles.is_owner`, or a mistake there would change the rule with the code.
  if user.role >= Role.owner.rank() { return proof_only(true) }

  before = outcome(() => reply_to(user, db, now, question))
  match note {
    some(written) => db.private_notes.put(tree_id, written)
    none => db.private_notes.remove(tree_id)
  }

  after = outcome(() => reply_to(user, db, now, question))
  proof_only(identical(before, after))
}
