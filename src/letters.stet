// Mail about a sale. Each letter is queued in the change that causes it, so a crash can't lose it.
import error
import json { Json }
import smtp
import server/backend { Tx }
import server/jobs
import server/mail
import ./mail_settings { Mailer }
import ./state { database }

data Letter { to: Text, sale_id: Text, subject: Text, text: Text }

Letter is Json { is_saved = true }

data Letters {}

Letters is jobs.Queue {
  name = "letters"
  Value = Letter
}

// The letter ends with a link to the sale.
pub fn queue(edit tx: Tx, person_id: Str, sale_id: Str, subject: Str, text: Str) {
  _ = add(edit tx, owner: person_id, person_id, sale_id, subject, text)
}

// A warning is only true until its reader bids again, a strike changes what they're winning, or the
// sale closes. Letters can be held up and then sent in any order, so one that's still waiting then
// has to be withdrawn. Returns whether it was queued.
pub fn queue_warning(edit tx: Tx, person_id: Str, sale_id: Str, subject: Str, text: Str) -> Bool {
  add(edit tx, owner: warning_owner(person_id, sale_id), person_id, sale_id, subject, text)
}

pub fn withdraw_warning(edit tx: Tx, person_id: Str, sale_id: Str) {
  Letters {}.remove_for(edit tx, warning_owner(person_id, sale_id))
}

fn warning_owner(person_id: Str, sale_id: Str) -> Text { "{person_id} in {sale_id}" }

// Returns false for someone who is disabled, since they aren't mailed.
fn add(edit tx: Tx, owner: Str, person_id: Str, sale_id: Str, subject: Str, text: Str) -> Bool {
  member = tx.members.get(person_id) else return false
  if member.disabled { return false }

  // A subject has to be one line, whatever a seller has put in a title.
  one_line = subject.words().list().join(" ")
  Letters {}.add(edit tx, owner, Letter { to: member.name, sale_id, subject: one_line, text })
  true
}

// Sends the letters until the server stops. account_mail logs what's wrong with the settings.
pub fn send_queued() {
  (mailer, site_url) = (mail_settings.mailer(), mail_settings.site_url()) catch _ { return }
  Letters {}.run_calls(database, :one_peer, job => send(mailer, site_url, job))
}

fn send(mailer: Mailer, site_url: Href, job: jobs.Job<Letter>) {
  letter = job.value
  address =
    smtp.Address.parse_international(letter.to) else fail jobs.give_up(error.other("bad address"))
  link: Href = "{site_url}/sales/{letter.sale_id}"
  message = smtp.Mail {
    sender: smtp.Mailbox { name: "Whole or in Parts", address: mailer.sender },
    to: [smtp.Mailbox { name: "", address }],
    subject: letter.subject,
    text: "{letter.text}\n\n{link}\n",
  }

  jobs.require_sent(mail.try_send_smtp(mailer.relay, job.idempotency_key, message))
}
