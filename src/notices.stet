// Mail that tells the owner of work during a rest, and tells a helper how their request stands.
// Each notice is saved in the change that causes it, and sent afterward.
import json { Json }
import smtp
import server/backend { Tx }
import server/jobs
import server/mail
import ./mail_settings
import ./mail_settings { Mailer }
import ./roles
import ./state { database }

// The address is looked up when it's sent, so that someone who has left gets nothing. The mail
// links to the tree if there's one here, and otherwise to Approvals.
data Notice { user_id: Text, subject: Text, text: Text, tree_id: Text? = none }

Notice is Json { is_saved = true }

data Notices {}

Notices is jobs.Queue {
  name = "notices"
  Value = Notice
}

pub fn tell_owner(edit tx: Tx, text: Str) {
  add_for_owner(edit tx, "Work during a rest needs your answer", text, none)
}

pub fn tell_owner_of_mark(edit tx: Tx, tree_id: Str, text: Str) {
  add_for_owner(edit tx, "Work was recorded during a rest", text, Text(tree_id))
}

fn add_for_owner(edit tx: Tx, subject: Str, text: Str, tree_id: Text?) {
  for member in tx.members.list().items {
    if not roles.is_owner(member.role) { continue }
    Notices {}.add(edit tx, member.id, Notice { user_id: member.id, subject, text, tree_id })
  }
}

pub fn tell_asker(edit tx: Tx, user_id: Str, text: Str) {
  Notices {}.add(edit tx, user_id, Notice { user_id, subject: "About your request", text })
}

// Runs until the server stops. account_mail.stet logs what's wrong with the settings.
pub fn send_all() {
  (mailer, site_url) = (mail_settings.mailer(), mail_settings.site_url()) catch _ { return }
  Notices {}.run_calls(database, :one_peer, job => send(mailer, site_url, job))
}

fn send(mailer: Mailer, site_url: Href, job: jobs.Job<Notice>) {
  member = database.members().get(job.value.user_id) else return
  if member.disabled { return }
  address = smtp.Address.parse_international(member.name) else return
  link: Href = match job.value.tree_id {
    some(id) => "{site_url}/trees/{id}"
    none => "{site_url}/approvals"
  }

  message = smtp.Mail {
    sender: smtp.Mailbox { name: "Let the Tree Rest", address: mailer.sender },
    to: [smtp.Mailbox { name: "", address }],
    subject: job.value.subject,
    text: "{job.value.text}\n\n{link}\n",
  }

  jobs.require_sent(mail.try_send_smtp(mailer.relay, job.idempotency_key, message))
}
