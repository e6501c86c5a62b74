// Sending an email about a circle.
import logging
import smtp
import server/jobs
import server/mail
import ./mail_settings
import ./state { database }

pub type Screen = board | pauses

// Call this in a job. It adds a link to `screen`, and sends nothing to a disabled account. Many
// mailboxes hide a second email with the same `key`.
pub fn send(
  circle_id: Str,
  person_id: Str,
  subject: Str,
  words: Str,
  key: Str = "",
  screen: Screen = :board,
) {
  // A job that fails is run again. That mustn't happen once the relay may have the email, and has
  // to if the relay couldn't take it just now.
  claim mail.try_send.calls.size <= 1
  claim if mail.try_send returned :done(_) or mail.try_send returned :outcome_unknown(_) {
    succeeds
  }

  claim if mail.try_send returned :retry(_) or mail.try_send returned :busy(_) { fails }

  person = database.members().get(person_id) else return
  if person.disabled { return }
  address = smtp.Address.parse_international(person.name) else return
  mailer = mail_settings.mailer()
  link: Href = match screen {
    :board => "{mail_settings.site_url()}/circles/{circle_id}"
    :pauses => "{mail_settings.site_url()}/circles/{circle_id}/pauses"
  }

  email = smtp.Mail {
    sender: smtp.Mailbox { name: "Spare Days", address: mailer.sender },
    to: [smtp.Mailbox { name: "", address }],
    subject,
    text: "{words}\n\n{link}\n",
  }

  with mail.Transport = mailer.relay {
    verdict = mail.try_send(key, email)
    if verdict is :outcome_unknown(_) {
      logging.warn("the relay didn't confirm an email, which won't be sent again")
      return
    }

    jobs.require_sent(verdict)
  }
}
