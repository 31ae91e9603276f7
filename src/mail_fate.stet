// What the relay's reply means for one mail, to a guest or to a host.
import server/mail

// `try_again` is for a mail that's put off, and for any refusal that doesn't blame its address.
pub type Fate = sent | no_such_address | mailbox_unusable | try_again

// Returns none if the trouble came before this mail did, as when the relay is down.
pub fn of_refusal(receipt: mail.Receipt) -> Fate? {
  has_seen_address = receipt.stage is :recipients | :data | :body | :end_of_data
  if receipt.is_server_fault and not has_seen_address { return none }
  if has_seen_address and receipt.code >= 500 {
    fate_by(status_in(receipt.message))
  } else {
    :try_again
  }
}

// These are RFC 3463's codes. Relays give the others, even 5.1.0, for trouble with the sender too.
table fate_by(status: Str) -> Fate {
  "5.1.1" or "5.1.2" or "5.1.3" or "5.1.6" or "5.1.10" => :no_such_address
  "5.1.4" or "5.2.1" or "5.2.2" => :mailbox_unusable
  else                          => :try_again
}

// The status code that begins a reply's text, or "-" if there's none.
pub fn status_in(reply: Str) -> Text {
  if reply.words().list().first() is some(word)
      and word.split('.').list() is [class, subject, detail]
      and [class, subject, detail].all(it => it.size <= 3 and it.parse_digits(10) is not none) {
    return word
  }

  "-"
}

test status_in {
  "5.1.1 <maya@example.com>: No such user" => "5.1.1"
  "5.7.139\n5.7.139 Sign in first"         => "5.7.139"
  "m.b@example.com is unknown"             => "-"
  "5.1.1.9 is blocked"                     => "-"
  ""                                       => "-"
}
