// What the server saves, and the rules that every change to it must keep.
import time { Date }
import server/members
import server/private_rows { Private }
import server/saved_state
import server/store
import ../share/frequencies { Frequency }
import ../share/seasons { Season }
import ./leave_news
import ./roles
import ./roles { Role }
import ./rules

// A form shows the message that follows each `where`.
pub type Name = Text
  where not it.is_blank() and it.char_count() <= 60, "Enter a name of up to 60 characters."

pub type Note = Text where it.char_count() <= 1_000, "Keep this to 1,000 characters."
pub type RestDays = Int where 0 <= it <= 1_825, "Enter from 0 to 1,825 days, which is five years."

// The picture and the color that mark a job wherever it's shown.
pub type Symbol = scissors | shovel | wire | leaf | sprout | water

// What the owner says about a kind of work.
pub data JobDetails {
  name: Name,
  symbol: Symbol = :scissors,
  months: Season,
  rest_days: RestDays,
  guidance: Note = "",
  frequency: Frequency = :any_time,
}

// A job is retired and never removed, since the journal goes on naming it.
pub data Job { details: JobDetails, is_retired: Bool = false }

pub type Species = Text
  where not it.is_blank() and it.char_count() <= 80, "Enter a species of up to 80 characters."

// A tree's picture is drawn from these two.
pub type Style = informal | formal | slanting | cascade | broom | literati
pub type Foliage = evergreen | deciduous | blossom | azalea

// What the owner says about a tree. It needs every job but those that it skips, so that a new job
// isn't forgotten on an old tree.
pub data TreeDetails {
  name: Name,
  species: Species,
  style: Style = :informal,
  foliage: Foliage = :evergreen,
  notes: Note = "",
  skipped_jobs: List<Text> = [],
}

// A tree that has died or left the garden is archived, and keeps its journal.
pub data Tree { details: TreeDetails, is_archived: Bool = false }

// What one tree has in place of a job's settings. Each that's none follows the job.
pub data OwnSettings {
  months: Season? = none,
  rest_days: RestDays? = none,
  frequency: Frequency? = none,
}

// What's saved about one job on one tree. The page only gets and sends the part inside it.
pub data TreeJob { own: OwnSettings }

// Where an entry stands with the owner. Work that a helper reports having done during a rest is
// `waiting` until she answers. Its own rest counts whatever she says, since the tree has had it.
pub type Approval =
  | not_needed
  | waiting
  | given(owner_id: Text)
  | refused(owner_id: Text)
  | given_in_advance(request_id: Text)

// A piece of work in a tree's journal. The tree rests from `day` up to the day before `rest_end`.
pub data Entry {
  job_id: Text,
  day: Date,
  rest_end: Date,
  note: Note,
  author_id: Text,
  recorded_at: Moment,
  approval: Approval = :not_needed,
  crossed_out_by: Text? = none,  // An entry that was a mistake stays readable, but begins no rest.
  is_marked: Bool = false,  // "Recorded during a rest", for work whose own day needed no approval
}

pub Entry is store.Row { rest_end as "ready_on" }  // as gardens have saved it

// `done` has the tree id and the job id of each entry that isn't crossed out.
pub data EntryIndexes { waiting: store.Index<Moment>, done: store.Index<(Text, Text)> }

pub EntryIndexes is store.Indexes<(Text, Int), Entry> {
  fn add_keys(edit self, key: (Text, Int), entry: Entry) {
    if entry.crossed_out_by is not none { return }
    if entry.approval is :waiting { @waiting.add(entry.recorded_at) }
    @done.add((key.0, entry.job_id))
  }
}

// `covers` has the numbers of the entries whose rests the owner was shown when she approved.
pub type RequestStatus =
  | waiting
  | approved(from: Date, covers: List<Int>)
  | declined
  | withdrawn
  | used

// A helper's request for leave to do one job on a resting tree.
pub data Request {
  tree_id: Text,
  job_id: Text,
  asker_id: Text,
  reason: Note,
  asked_on: Date,
  lapses_on: Date,  // when the rests that it's about have ended
  status: RequestStatus = :waiting,
  reply: Note = "",
  last_entry: Int = 0,          // the number of the tree's latest entry when leave was given
  is_end_mailed: Bool = false,  // whether its holder has been told that a new rest ended it
}

// `leave` has the id of each request that's approved, and neither used nor withdrawn.
pub data RequestIndexes { leave: store.Index<Text> }

pub RequestIndexes is store.Indexes<Text, Request> {
  fn add_keys(edit self, id: Text, request: Request) {
    if request.status is :approved(_, _) { @leave.add(id) }
  }
}

pub type AdviceText = Text
  where not it.is_blank() and it.char_count() <= 1_000, "Enter advice of up to 1,000 characters."

pub data Advice { text: AdviceText, author_id: Text, day: Date }

pub data PrivateNote { text: Note }

// Private notes belong to the role, so they're still hers if she ever needs a new account.
pub const for_the_owner = "owner"

pub type State {
  // By user id. Show these to others, and not email addresses.
  pub names: store.Table<Text, Name> = store.Table(),
  pub jobs: store.Table<Text, Job> = store.Table(),    // by id
  pub trees: store.Table<Text, Tree> = store.Table(),  // by id

  // By tree id and job id. There's a row only while the tree has some setting of its own.
  pub own_settings: store.Table<(Text, Text), TreeJob> = store.Table(),

  // By tree id and number. A tree's entries are numbered from 1, in the order they were recorded.
  pub entries: store.Table<(Text, Int), Entry, store.InMemory, EntryIndexes> = store.Table(),
  // by id
  pub requests: store.Table<Text, Request, store.InMemory, RequestIndexes> = store.Table(),
  pub advice: store.Table<(Text, Text), Advice> = store.Table(),               // by tree id and id
  pub private_notes: store.Table<Text, Private<PrivateNote>> = store.Table(),  // by tree id

  // The text of each mail that a helper has yet to be sent, by user id and number.
  pub unsent_mail: store.Table<(Text, Int), Text> = store.Table(),
}

pub State is store.Tables

pub fn State.entry_count(self, tree_id: Str) -> Int { @entries.count_under(tree_id) }

pub const database = saved_state.Database<State>.new()

// Users sign in with an email address that they've shown is theirs. Their session is in a cookie.
pub const store_options: saved_state.Options = saved_state.Options {
  members: members.Options {
    token_transport: :cookie,
    names: :confirmed_emails,
    // So that an owner who has had to make a new account can disable the old one.
    top_role: Role.owner.rank(),
  },
}

pub State is saved_state.Stored {
  keeps_members = true
  keeps_jobs = true  // These are the server's own background jobs, which send its mail.
  staff_role = Role.owner.rank()  // Only the owner can call an export that takes `Staff`.

  fn add_to_change(before: State, edit after: State, edit tx: saved_state.Tx) {
    leave_news.tell_holders(before, edit after, edit tx)
  }

  // This runs after every change, whichever mutation made it, and nothing is saved if a rule is
  // broken. A rule that's followed by `proved require` is also proved of every mutation.
  fn rules(before: State, after: State, edit tx: saved_state.Tx) {
    // A new table won't compile until it's listed here, as a reminder to give it a rule.
    State {
      names: _,
      jobs: _,
      trees: _,
      own_settings: _,
      entries: _,
      requests: _,
      advice: _,
      private_notes: _,
      unsent_mail: _,
    } = after

    is_owner = roles.is_owner(tx.role)

    own_name = is_owner or rules.only_own_name(before, after, tx)
    tx.guard_rule("only the owner can set someone else's name", own_name)
    tx.guard_rule(
      "a new name can be seen, and can't pass for another",
      rules.names_are_distinct(before, after),
    )

    by_owner = is_owner or rules.owners_tables_are_unchanged(before, after)
    kept_hers =
      tx.keeps_rule("only the owner changes jobs, trees, own settings and private notes", by_owner)
    proved require kept_hers

    none_removed = rules.jobs_and_trees_stay(before, after)
    kept_all = tx.keeps_rule("no job or tree is ever removed", none_removed)
    proved require kept_all

    are_true = rules.new_entries_are_true(before, after, tx)
    kept_true = tx.keeps_rule("a new entry has its true author, day and rest", are_true)
    proved require kept_true

    still_stand = rules.old_entries_stand(before, after, tx)
    kept_journal = tx.keeps_rule("the journal is never rewritten", still_stand)
    proved require kept_journal

    are_respected = rules.rests_are_respected(before, after, tx)
    kept_rests = tx.keeps_rule("only the owner can approve work during a rest", are_respected)
    proved require kept_rests

    is_seen = rules.work_in_rests_is_seen(before, after, tx)
    kept_seen = tx.keeps_rule("nobody works on a resting tree unseen by the owner", is_seen)
    proved require kept_seen

    only_late = rules.only_late_work_is_marked(before, after, tx)
    kept_marks = tx.keeps_rule("only late entries on a resting tree are marked", only_late)
    proved require kept_marks

    move_forward = rules.requests_move_forward(before, after, tx)
    kept_requests = tx.keeps_rule("only the owner answers a request, and only once", move_forward)
    proved require kept_requests

    own_advice = rules.advice_is_own(before, after, tx)
    kept_advice = tx.keeps_rule("advice is a teacher's or the owner's own", own_advice)
    proved require kept_advice

    mail_stays = rules.unsent_mail_stays(before, after, tx)
    kept_mail = tx.keeps_rule("nobody can change or stop a helper's mail", mail_stays)
    proved require kept_mail
  }
}
