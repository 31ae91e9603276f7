// What the senders of mail have in common: their set-up, their envelope and their time limits.
import logging
import smtp
import server/jobs
import server/mail
import ./mail_fate { Fate }
import ./mail_settings { Mailer }

// A relay that goes silent over one address is given up on before the job's time runs out. That
// mail is then just tried again, where a job that timed out would slow its whole queue.
pub const send_options = mail.Options { command_timeout: 1m }
pub const try_timeout = 2m

// Runs a sender, unless the settings are wrong. `warn_of_settings` logs that once for all of them.
pub fn run(sender: fn(Mailer)) {
  mailer = mail_settings.mailer() catch _ { return }
  sender(mailer)
}

pub fn warn_of_settings() {
  _ = mail_settings.mailer() catch e {
    logging.warn("nobody can join or reset a password, since mail can't be sent: {e}")
    return
  }
}

pub fn envelope(
  mailer: Mailer,
  to: smtp.Address,
  subject: Str,
  text: Str,
  sender_name: Str = "Three Questions",
) -> smtp.Mail {
  smtp.Mail {
    sender: smtp.Mailbox { name: sender_name, address: mailer.sender },
    to: [smtp.Mailbox { name: "", address: to }],
    subject,
    text,
  }
}

// Ends a job's try at one mail, and logs any refusal. It fails, so that the job is tried again, if
// the relay is down or the send was interrupted.
pub fn settle(take sent: mail.SendResult) -> Fate {
  if sent is :rejected(receipt) | :retry(receipt) and mail_fate.of_refusal(receipt) is some(fate) {
    // The rest of the reply may quote the address or a link, so it's never logged.
    status = mail_fate.status_in(receipt.message)
    logging.warn("the relay didn't take a mail: {receipt.code} {status} at {receipt.stage.name}")
    return fate
  }

  jobs.require_sent(mail.verdict(sent))
  :sent
}
