// What all the emails about a circle share. A change queues a letter, which has the facts. A job
// then writes an email from it at each try, and sends that.
import logging
import smtp
import server/backend
import server/jobs
import server/mail
import server/members { Members }
import server/saved_state { Tx }
import ./mail_settings
import ./nudge_mail
import ./pause_mail
import ./rescue_mail
import ./state { CircleId, PersonId, State, database }

pub data Email { subject: Text, words: Text }

pub type Screen = board | pauses

// A kind of letter. Each gives just the constants in which it differs from these.
pub trait Mailable: jobs.Saved {
  // Waiting letters are saved under this name, so it can't change.
  const queue_name: Literal
  const links_to: Screen = :board
  const obeys_switch: Bool = true
  const give_up: jobs.GiveUp = :not_ever

  // A crash can have an email sent twice. With a key, many mailboxes hide the second.
  const has_key: Bool = true

  reader(self) -> (CircleId, PersonId)

  // Returns none if it's too late.
  write(self, db: State, accounts: Members, now: Moment) -> Email?
}

pub data Outbox<L: Mailable> {}

pub Outbox<L: Mailable> is jobs.Queue {
  name = L.queue_name
  Value = L
}

pub fn queue<L: Mailable>(edit tx: Tx, take letter: L) {
  Outbox<L> {}.add(edit tx, letter.reader().0, letter)
}

pub fn add_senders(edit router: backend.Router) {
  router.background(() => send_queued<nudge_mail.Letter>())
  router.background(() => send_queued<pause_mail.Letter>())
  router.background(() => send_queued<rescue_mail.Letter>())
}

// This runs until the server stops. If a letter's try fails, it gets another later.
fn send_queued<L: Mailable>() {
  Outbox<L> {}.run_calls(
    database,
    :one_peer,
    job => {
      email = email_for(job.value, database.state(), database.members(), Clock.now()) else return
      (circle_id, person_id) = job.value.reader()
      key = if L.has_key { job.idempotency_key } else { "" }
      send(circle_id, person_id, email, L.links_to, key)
    },
    jobs.Options { give_up: L.give_up },
  )
}

// Returns none if it's no longer to be sent. Only a member has the switch, so leaving counts as
// turning it off.
pub fn email_for<L: Mailable>(letter: L, db: State, accounts: Members, now: Moment) -> Email? {
  (circle_id, person_id) = letter.reader()
  is_switched_on = db.is_member(circle_id, person_id) and db.wants_email(circle_id, person_id)
  if L.obeys_switch and not is_switched_on { return none }
  letter.write(db, accounts, now)
}

// Adds a link to `screen`, and sends nothing to a disabled account.
fn send(circle_id: Str, person_id: Str, email: Email, screen: Screen, key: Str) {
  // A job that fails is run again. That mustn't happen once the relay may have the email, and has
  // to if the relay couldn't take it just now.
  claim mail.try_send.calls.size <= 1
  claim if mail.try_send returned :done(_) or mail.try_send returned :outcome_unknown(_) {
    succeeds
  }

  claim if mail.try_send returned :retry(_) or mail.try_send returned :busy(_) { fails }

  person = database.members().get(person_id) else return
  if person.disabled { return }
  address = smtp.Address.parse_international(person.name) else return
  mailer = mail_settings.mailer()
  link: Href = match screen {
    :board => "{mail_settings.site_url()}/circles/{circle_id}"
    :pauses => "{mail_settings.site_url()}/circles/{circle_id}/pauses"
  }

  message = smtp.Mail {
    sender: smtp.Mailbox { name: "Spare Days", address: mailer.sender },
    to: [smtp.Mailbox { name: "", address }],
    subject: email.subject,
    text: "{email.words}\n\n{link}\n",
  }

  with mail.Transport = mailer.relay {
    verdict = mail.try_send(key, message)
    if verdict is :outcome_unknown(_) {
      logging.warn("the relay didn't confirm an email, which won't be sent again")
      return
    }

    jobs.require_sent(verdict)
  }
}
