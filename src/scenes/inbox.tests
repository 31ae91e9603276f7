// The mail that the server sends during a scene, whoever it's to.
import server/scenarios { Checkpoint, OutgoingCall, checkpoint, wait }
import ../mailing
import ../main { go_to }

// This has the mail that has gone out since it was made.
pub type Inbox { pub since: Checkpoint, seen: Int = 0 }

pub fn new_inbox() -> Inbox { Inbox { since: checkpoint() } }

// Moves the clock, and returns the mail that has arrived since the last look.
pub fn Inbox.mail_by(edit self, day_and_time: Str) -> List<OutgoingCall> {
  go_to(day_and_time)
  @mail_within(5s)
}

pub fn Inbox.mail_within(edit self, time: Duration) -> List<OutgoingCall> {
  wait(time)
  arrived = @since.outgoing_calls("MAIL")
  arrived[replace(edit @seen, arrived.size)..]
}

pub fn is_mail(sent: OutgoingCall, kind: mailing.Kind, code: Str, to: Str = "maya") -> Bool {
  sent.text.starts_with("MAIL {to}@example.com")
    and sent.body.contains("https://app.example/checkout/{code}")
    and sent.header("subject").starts_with("Reminder") == (kind is :reminder)
}

// These are sorted, since several mails are sent at once.
pub fn recipients(sent: [OutgoingCall]) -> List<Text> { sent.map(it => it.header("to")).sorted() }
