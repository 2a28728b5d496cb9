// Mail for what can't wait until someone next opens the app: a request, its answer, and time that a
// manager has had to cancel.
import json { Json }
import smtp
import server/backend { Tx }
import server/jobs
import server/mail
import ./mail_settings
import ./state { database }

data Alert { member_id: Text, subject: Text, text: Text }

Alert is Json { is_saved = true }

data Alerts {}

Alerts is jobs.Queue {
  name = "alerts"
  Value = Alert
}

// The mail goes out after the change has been saved, and is tried again if it fails.
pub fn send(edit tx: Tx, member_id: Str, subject: Str, text: Str) {
  if member_id == tx.user_id { return }
  Alerts {}.add(edit tx, member_id, Alert { member_id, subject, text })
}

// Runs until the server stops.
pub fn deliver_all() {
  Alerts {}.run_calls(database, :one_peer, job => deliver(job.value, job.idempotency_key))
}

// A server with no mail settings drops these, since the inbox says the same.
fn deliver(alert: Alert, key: Str) {
  (mailer, site_url) = (mail_settings.mailer(), mail_settings.site_url()) catch _ { return }
  member = database.members().get(alert.member_id) else return
  if member.disabled { return }
  address = smtp.Address.parse_international(member.name) else return
  link: Href = "{site_url}/inbox"
  message = smtp.Mail {
    sender: smtp.Mailbox { name: "Turnout", address: mailer.sender },
    to: [smtp.Mailbox { name: "", address }],
    subject: alert.subject,
    text: "{alert.text}\n\n{link}\n",
  }

  with mail.Transport = mailer.relay { jobs.require_sent(mail.try_send(key, message)) }
}
