// What becomes of a guest's mail when the relay refuses it.
import server/scenarios
import ./guest_mail { is_mail, new_post, restart }
import ./picky_relay { Relay, new_relay, play_with_relay }
import ./stays { find_stay }

with Relay = new_relay()

test "a relay that refuses the sender for half an hour only delays guests' mail" with scenarios {
  set_time_limit(2m)
  refusal = each(
    "550 5.1.8 <app@example.com>: Sender address rejected: Domain not found",
    "553 5.7.1 Sender address rejected: not logged in",
    "554 5.7.1 Relay access denied",
  )
  play_with_relay(() => {
    var post = new_post()
    Relay.refuse("", :recipient, refusal)
    (maya, noor) =
      (post.book("Maya", "2027-03-01", "14:00"), post.book("Noor", "2027-03-01", "14:00"))
    for _ in 0..6 {
      expect post.mail_within(5m).is_empty()
      for name in ["Maya", "Noor"] { expect find_stay(post.cottage, name).mail == :due_now }
    }

    expect post.since.was_logged(refusal.first_bytes(9))
    Relay.accept_all()
    sent = post.mail_within(7m) + post.mail_within(8m)
    expect sent.size == 2
      and sent.any(it => is_mail(it, :link, maya))
      and sent.any(it => is_mail(it, :link, noor, "noor"))
  })
}

test "one that refuses a guest's address ends that guest's mail, and no other's" with scenarios {
  play_with_relay(() => {
    var post = new_post()
    Relay.refuse("maya@example.com", :recipient, "550 5.1.1 No such user")
    (_, noor) = (post.book("Maya", "2027-03-01", "14:00"), post.book("Noor", "2027-03-01", "14:00"))
    expect post.mail_within(15m) is [sent] and is_mail(sent, :link, noor, "noor")
    expect post.mail_by("03-01 09:30").is_empty()
    Relay.accept_all()
    restart()
    expect post.mail_within(1h).is_empty() and Relay.tries("maya@example.com") == 1
    expect find_stay(post.cottage, "Maya").mail == :refused
  })
}
