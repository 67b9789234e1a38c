// Email that tells someone what has happened to a listing while they were away. It has a link, and
// no figures, reasons or contact details.
import error
import json { Json }
import smtp
import unicode
import server/backend { Tx }
import server/jobs
import server/mail
import ./mail_settings
import ./state { database }

pub table Event | subject: Str                  | advice: Str {
  sold          | "Your item has sold"          | "Sign in to see the price, and how to reach the buyer"
  taken_down    | "Your listing was taken down" | "Sign in to see the moderator's reason"
  called_off    | "Your deal was called off"    | "Sign in to see why"
}

pub Event is Json

// A mail that's waiting to be sent. Earlier releases only mailed sellers, and saved no recipient.
// So if `recipient_id` is none, the mail goes to the listing's seller.
data News { listing_id: Text, event: Event, recipient_id: Text? = none }

News is Json { is_saved = true }

data Outbox {}

Outbox is jobs.Queue {
  name = "news"
  Value = News
}

// Call this in the change that it's about. A mail server that's down then delays only the mail.
pub fn tell(edit tx: Tx, recipient_id: Str, listing_id: Str, event: Event) {
  Outbox {}.add(edit tx, recipient_id, News { listing_id, event, recipient_id })
}

// Sends the news until the server stops.
pub fn send_all() { Outbox {}.run_calls(database, :one_peer, send) }

fn send(job: jobs.Job<News>) {
  News { listing_id, event, recipient_id } = job.value
  listing = database.state().listings.get(listing_id) else return
  recipient = database.members().get(recipient_id else listing.seller_id) else return
  if recipient.disabled { return }
  address = smtp.Address.parse_international(recipient.name)
    else fail jobs.give_up(error.other("the member's address can't be mailed"))

  mailer = mail_settings.mailer()
  link: Href = "{mail_settings.site_url()}/listings/{listing_id}"
  title = on_one_line(listing.details.title)
  message = smtp.Mail {
    sender: smtp.Mailbox { name: "Meet in the Middle", address: mailer.sender },
    to: [smtp.Mailbox { name: "", address }],
    subject: event.subject,
    // The seller wrote the title, so it comes last and on one line, where it can't pass for ours.
    text: "{event.subject}.\n\n{event.advice}:\n{link}\n\nListed as: {title}\n",
  }

  jobs.require_sent(mail.try_send_smtp(mailer.relay, job.idempotency_key, message))
}

// Each run of line breaks or other control characters becomes one space.
fn on_one_line(text: Str) -> Text {
  var line = "", is_in_run = false
  for c in text.chars {
    is_control = unicode.category(c) is :control | :line_separator | :paragraph_separator
    if not is_control { line.push_char(c) } else if not is_in_run { line.push(' ') }
    is_in_run = is_control
  }

  line
}
