// What the relay's reply means for one mail, to a guest or to a host.
import logging
import server/jobs
import server/mail

pub type Fate = sent | no_such_address | mailbox_unusable | put_off

// How long a mail that was put off may wait for its next try.
pub const retry_after = 5m

// A relay that goes silent over one address is given up on before the job's time runs out. That
// mail is then just put off, where a job that timed out would slow its whole queue.
pub const send_options = mail.Options { command_timeout: 1m }
pub const try_timeout = 2m

// Fails, for a job to try again, if the relay is down or the send was interrupted.
pub fn fate_of(take sent: mail.SendResult) -> Fate {
  if sent is :rejected(receipt) | :retry(receipt) {
    has_seen_address = receipt.stage is :recipients | :data | :body | :end_of_data
    if has_seen_address or not receipt.is_server_fault {
      // The rest of the reply may quote the address or a link, so it's never logged.
      status = status_in(receipt.message)
      logging.warn("the relay didn't take a mail: {receipt.code} {status} at {receipt.stage.name}")
      return if has_seen_address and receipt.code >= 500 { fate_by(status) } else { :put_off }
    }
  }

  jobs.require_sent(mail.verdict(sent))
  :sent
}

// These are RFC 3463's codes. Relays give the others, even 5.1.0, for trouble with the sender too.
table fate_by(status: Str) -> Fate {
  "5.1.1" or "5.1.2" or "5.1.3" or "5.1.6" or "5.1.10" => :no_such_address
  "5.1.4" or "5.2.1" or "5.2.2" => :mailbox_unusable
  else                          => :put_off
}

fn status_in(reply: Str) -> Text {
  if reply.words().list().first() is some(word)
      and word.split('.').list() is [class, subject, detail]
      and [class, subject, detail].all(it => it.size <= 3 and it.parse_digits(10) is not none) {
    return word
  }

  "-"
}

test status_in {
  "5.1.1 <maya@example.com>: No such user" => "5.1.1"
  "5.7.139\n5.7.139 Sign in first"         => "5.7.139"
  "m.b@example.com is unknown"             => "-"
  "5.1.1.9 is blocked"                     => "-"
  ""                                       => "-"
}
