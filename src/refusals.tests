// What becomes of a guest's mail when the relay refuses it or puts it off.
import test_tabs
import server/scenarios { anonymous }
import ./checkout
import ./main { go_to, in_2027, restart, scene_time }
import ./scenes/cottage { cottage_with }
import ./scenes/inbox { is_mail, new_inbox, recipients }
import ./scenes/picky_relay { Relay, RelayStep, new_relay, play_with_relay }
import ./scenes/samples { four_things, leaving }

with Relay = new_relay()

test "a relay that refuses the sender for half an hour only delays guests' mail" with scenarios {
  set_time_limit(2m)
  refusal = each(
    "550 5.1.8 <app@example.com>: Sender address rejected: Domain not found",
    "553 5.7.1 Sender address rejected: not logged in",
    "554 5.7.1 Relay access denied",
  )
  play_with_relay(() => {
    cottage = cottage_with(four_things)
    var inbox = new_inbox()
    Relay.refuse("", :recipient, refusal)
    (maya, noor) = (
      cottage.book("Maya", at: "14:00", has_address: true),
      cottage.book("Noor", at: "14:00", has_address: true),
    )
    for _ in 0..6 {
      expect inbox.mail_within(5m).is_empty()
      for name in ["Maya", "Noor"] { expect cottage.stay(name).mail == :due_now }
    }

    expect inbox.since.was_logged(refusal.first_bytes(9))
    Relay.accept_all()
    sent = inbox.mail_within(7m) + inbox.mail_within(8m)
    expect sent.size == 2
      and sent.any(it => is_mail(it, :link, maya))
      and sent.any(it => is_mail(it, :link, noor, "noor"))
  })
}

test "one that refuses a guest's address ends that guest's mail, and no other's" with scenarios {
  play_with_relay(() => {
    cottage = cottage_with(four_things)
    var inbox = new_inbox()
    Relay.refuse("maya@example.com", :recipient, "550 5.1.1 No such user")
    (_, noor) = (
      cottage.book("Maya", at: "14:00", has_address: true),
      cottage.book("Noor", at: "14:00", has_address: true),
    )
    expect inbox.mail_within(15m) is [sent] and is_mail(sent, :link, noor, "noor")
    expect inbox.mail_by("03-01 09:30").is_empty()
    Relay.accept_all()
    restart()
    expect inbox.mail_within(1h).is_empty() and Relay.tries("maya@example.com") == 1
    expect cottage.stay("Maya").mail == :refused
  })
}

test "so does each of the rarer codes that blame an address" with scenarios, test_tabs {
  status = each("5.1.3", "5.1.4", "5.1.6", "5.1.10", "5.2.1")
  play_with_relay(() => {
    cottage = cottage_with(four_things)
    var inbox = new_inbox()
    Relay.refuse("maya@example.com", :recipient, "550 {status} Rejected")
    _ = cottage.book("Maya", has_address: true)
    expect inbox.mail_within(2m).is_empty()
    Relay.accept_all()
    expect inbox.mail_within(1h).is_empty()
    expect cottage.mail_shown() == "Mail refused. Check the address."
  })
}

// ## Mail that's put off

const later = "450 4.2.0 Try again later"

test "a corrected address doesn't wait for the old one's next try" with scenarios {
  play_with_relay(() => {
    cottage = cottage_with(four_things)
    var inbox = new_inbox()
    Relay.refuse("", :recipient, later)
    _ = cottage.add_stay(leaving("Maya", address: "mya@example.com"))
    expect inbox.mail_by("03-01 09:01").is_empty() and Relay.tries("mya@example.com") == 1

    Relay.accept_all()
    code = cottage.set_address("Maya", "maya@example.com")
    expect inbox.mail_within(in_2027("03-01 09:03") - scene_time()) is [sent]
      and is_mail(sent, :link, code)
    expect inbox.mail_within(1h).is_empty()
  })
}

test "a reminder that's put off leaves its card at the link's mail, and then goes once"
    with scenarios, test_tabs {
  set_time_limit(2m)
  play_with_relay(() => {
    cottage = cottage_with(four_things)
    var inbox = new_inbox()
    code = cottage.book("Maya", has_address: true)
    expect inbox.mail_by("03-01 09:01") is [first] and is_mail(first, :link, code)

    Relay.refuse("", :recipient, later)
    go_to("03-02 11:00")
    for _ in 0..3 {
      expect inbox.mail_within(10m).is_empty() and cottage.mail_shown().starts_with("Link mailed")
    }

    expect Relay.tries("maya@example.com") > 1
    Relay.accept_all()
    expect inbox.mail_within(in_2027("03-02 11:45") - scene_time()) is [second]
      and is_mail(second, :reminder, code)
    expect cottage.mail_shown().starts_with("Reminder mailed")
    expect inbox.mail_within(1h).is_empty() and inbox.mail_by("03-03 12:00").is_empty()
  })
}

test "mail that was put off never goes to a guest who is then removed, or stops it" with scenarios {
  play_with_relay(() => {
    cottage = cottage_with(four_things)
    var inbox = new_inbox()
    Relay.refuse("", :recipient, later)
    [_, noor, olu] = ["Maya", "Noor", "Olu"].map(name => cottage.book(name, has_address: true))
      else panic("there are three")
    expect inbox.mail_by("03-01 09:01").is_empty()
    expect ["maya", "noor", "olu"].all(name => Relay.tries("{name}@example.com") == 1)

    cottage.remove_stay("Maya")
    anonymous().send(Server.checkout.stop_mail(noor))
    Relay.accept_all()
    expect inbox.mail_within(15m) is [sent] and is_mail(sent, :link, olu, "olu")
    expect inbox.mail_within(1h).is_empty()
    expect recipients(inbox.mail_by("03-02 12:00")) == ["olu@example.com"]  // the reminder
  })
}

// ## Any refusal, at any step

type Permanent = Int where 500 <= it <= 559
type Detail = Int where 0 <= it <= 999

type Complaint =
  | sender_malformed
  | sender_unknown
  | policy(Detail)
  | no_such_user
  | no_such_domain
  | mailbox_full
  | some_address
  | mail_system(Detail)
  | no_status

fn Complaint.status(self) -> Text {
  match self {
    :sender_malformed => "5.1.7"
    :sender_unknown => "5.1.8"
    :policy(detail) => "5.7.{detail}"
    :no_such_user => "5.1.1"
    :no_such_domain => "5.1.2"
    :mailbox_full => "5.2.2"
    :some_address => "5.1.0"
    :mail_system(detail) => "5.3.{detail}"
    :no_status => "Rejected"
  }
}

test "a refusal costs a guest their mail just when it blames their address" (
  step: RelayStep,
  code: Permanent,
  complaint: Complaint,
) with scenarios {
  set_time_limit(5m)
  play_refusal(step, code, complaint)
}

// Few refusals are drawn, so this makes sure of each step.
test "so do the usual ones, at every step" with scenarios {
  set_time_limit(5m)
  (code, complaint) = each(
    (550, Complaint.sender_unknown),
    (501, Complaint.sender_malformed),
    (530, Complaint.policy(0)),
    (554, Complaint.no_status),
    (550, Complaint.no_such_user),
  )
  play_refusal(each(RelayStep.all), code, complaint)
}

fn play_refusal(step: RelayStep, code: Int, complaint: Complaint) {
  play_with_relay(() => {
    cottage = cottage_with(four_things)
    var inbox = new_inbox()
    link = cottage.book("Maya", has_address: true)

    // A relay may quote anything that it was sent.
    Relay.refuse("", step, "{code} {complaint.status()} <maya@example.com>: no /checkout/{link}")
    expect inbox.mail_within(2m).is_empty()
    status = cottage.stay("Maya").mail
    Relay.accept_all()
    sent = inbox.mail_within(15m)

    // Until it's given the recipient, a relay can have nothing against them.
    if complaint is :no_such_user | :no_such_domain | :mailbox_full and step is not :sender {
      expect status == :refused and sent.is_empty()
    } else {
      expect status == :due_now and sent is [only] and is_mail(only, :link, link)
      expect inbox.since.was_logged(
        if complaint is :no_status { " {code}" } else { "{code} {complaint.status()}" }
      )
    }

    for secret in [link, "maya@"] { expect not inbox.since.places_reached(secret).has(:log) }
  })
}
