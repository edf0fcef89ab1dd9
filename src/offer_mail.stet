// Tells the other side by email when an offer is made or closed. The mail has no trays or prices,
// but only a link to the offer, which takes a sign-in.
import error
import json { Json }
import smtp
import server/jobs
import server/mail
import server/saved_state { Tx }
import ./mail_settings { Mailer }
import ./state { State, database }

pub table Event     | subject: Str                         | deed: Str {
  made              | "You have a new offer"               | "has made you an offer"
  accepted          | "Your offer was accepted"            | "has accepted your offer"
  declined          | "Your offer was declined"            | "has declined your offer"
  withdrawn         | "An offer has been withdrawn"        | "has withdrawn their offer"
  counter_made      | "You have a counter-offer"           | "has made you a counter-offer"
  counter_accepted  | "Your counter-offer was accepted"    | "has accepted your counter-offer"
  counter_declined  | "Your counter-offer was declined"    | "has declined your counter-offer"
  counter_withdrawn | "A counter-offer has been withdrawn" | "has withdrawn their counter-offer"
}

data Notice { to_id: Text, from_name: Text, offer_id: Text, event: Event }

Notice is Json { is_saved = true }

data Notices {}

Notices is jobs.Queue {
  name = "offer_notices"
  Value = Notice
}

// The notice is saved in the same change as the event, so a crash can't lose it.
pub fn tell(db: State, edit tx: Tx, to_id: Str, offer_id: Str, event: Event) {
  from_name = db.businesses.get(tx.user_id)?.profile.name else "Someone"
  Notices {}.add(edit tx, to_id, Notice { to_id, from_name, offer_id, event })
}

// Sends notices until the server stops. If the settings are wrong, account_mail logs that.
pub fn send_notices() {
  mailer = mail_settings.mailer() catch _ { return }
  site_url = mail_settings.site_url() catch _ { return }
  Notices {}.run_calls(database, :one_peer, job => send(mailer, site_url, job))
}

fn send(mailer: Mailer, site_url: Href, job: jobs.Job<Notice>) {
  Notice { to_id, from_name, offer_id, event } = job.value
  member = database.members().get(to_id) else return
  if member.disabled { return }

  address =
    smtp.Address.parse_international(member.name) else fail jobs.give_up(error.other("bad address"))
  link: Href = "{site_url}/offers/{offer_id}"
  message = smtp.Mail {
    sender: smtp.Mailbox { name: "Fill the Cart", address: mailer.sender },
    to: [smtp.Mailbox { name: "", address }],
    subject: event.subject,
    text: "{from_name} {event.deed}.\n\n{link}\n",
  }

  jobs.require_sent(mail.try_send_smtp(mailer.relay, job.idempotency_key, message))
}
