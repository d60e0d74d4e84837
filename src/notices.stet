// Mail that tells the owner of work during a rest, and tells a helper how their request stands.
// Each notice is saved in the change that causes it, and sent afterward.
import json { Json }
import smtp
import server/backend { Tx }
import server/jobs
import server/mail
import ./mail_settings
import ./mail_settings { Mailer }
import ./promises
import ./roles
import ./state { database, State }

// The address is looked up when it's sent, so that someone who has left gets nothing. The mail
// links to the tree if there's one here, and otherwise to Approvals.
data Notice { user_id: Text, subject: Text, text: Text, tree_id: Text? = none }

Notice is Json { is_saved = true }

fn send(mailer: Mailer, site_url: Href, notice: Notice, idempotency_key: Str) {
  member = database.members().get(notice.user_id) else return
  if member.disabled { return }
  address = smtp.Address.parse_international(member.name) else return
  link: Href = match notice.tree_id {
    some(id) => "{site_url}/trees/{id}"
    none => "{site_url}/approvals"
  }

  message = smtp.Mail {
    sender: smtp.Mailbox { name: "Let the Tree Rest", address: mailer.sender },
    to: [smtp.Mailbox { name: "", address }],
    subject: notice.subject,
    text: "{notice.text}\n\n{link}\n",
  }

  jobs.require_sent(mail.try_send_smtp(mailer.relay, idempotency_key, message))
}

// ## To the owner

data Notices {}

Notices is jobs.Queue {
  name = "notices"
  Value = Notice
}

pub fn tell_owner(edit tx: Tx, text: Str) {
  add_for_owner(edit tx, "Work during a rest needs your answer", text, none)
}

pub fn tell_owner_of_mark(edit tx: Tx, tree_id: Str, text: Str) {
  add_for_owner(edit tx, "Work was recorded during a rest", text, Text(tree_id))
}

fn add_for_owner(edit tx: Tx, subject: Str, text: Str, tree_id: Text?) {
  for member in tx.members.list().items {
    if not roles.is_owner(member.role) { continue }
    Notices {}.add(edit tx, member.id, Notice { user_id: member.id, subject, text, tree_id })
  }
}

// Runs until the server stops. account_mail.stet logs what's wrong with the settings.
pub fn send_to_owner() {
  (mailer, site_url) = (mail_settings.mailer(), mail_settings.site_url()) catch _ { return }
  Notices {}.run_calls(
    database,
    :one_peer,
    job => send(mailer, site_url, job.value, job.idempotency_key),
  )
}

// ## To helpers
// A helper goes by their latest mail, and a queue retries its jobs in any order. So their mail
// waits in `State.unsent_mail`, and one job at a time sends the oldest.

// Each job holds a helper's id.
data Deliveries {}

Deliveries is jobs.Queue { name = "deliveries" }

pub fn tell_asker(edit db: State, edit tx: Tx, user_id: Str, text: Str) {
  claim every id: Text {
    promises.unsent_count(db, id)
      == promises.unsent_count(old db, id) + if id == user_id { 1 } else { 0 }
  }

  claim every key: (Text, Int) {
    if (old db).unsent_mail.row(key) is some(earlier) { db.unsent_mail.row(key) == earlier }
  }

  latest = db.unsent_mail.all().under(user_id).reversed().limit(1).keys().first()
  db.unsent_mail.insert((user_id, (latest?.1 else 0) + 1), text)
  if Deliveries {}.count_for(tx, user_id) == 0 { Deliveries {}.add(edit tx, user_id, user_id) }
}

// Runs until the server stops. It never gives up, which would strand the mail behind that one.
pub fn send_to_helpers() {
  (mailer, site_url) = (mail_settings.mailer(), mail_settings.site_url()) catch _ { return }
  Deliveries {}.run(
    database,
    :one_peer,
    job => {
      (_, text) = oldest_unsent(database.state(), job.value)
      notice = Notice { user_id: job.value, subject: "About your request", text }
      send(mailer, site_url, notice, job.idempotency_key)
    },
    (edit db, edit tx, user_id, _) => {
      db.unsent_mail.remove(oldest_unsent(db, user_id).0)
      if db.unsent_mail.count_under(user_id) > 0 { Deliveries {}.add(edit tx, user_id, user_id) }
    },
    options: jobs.Options { give_up: :not_ever },
  )
}

fn oldest_unsent(db: State, user_id: Str) -> ((Text, Int), Text) {
  db.unsent_mail.all().under(user_id).limit(1).to_list().first()
    else panic("a helper has a job only while they have unsent mail")
}
