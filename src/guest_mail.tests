import calls { Edit }
import server/scenarios { anonymous, set_peer, start, wait }
import ./checkout
import ./mailing
import ./main { go_to, in_2027, move_clock_to, play, restart }
import ./stays
import ./scenes/cottage { cottage_with }
import ./scenes/guest { reply, start_form }
import ./scenes/inbox { Inbox, is_mail, new_inbox }
import ./scenes/picky_relay { Relay, new_relay, play_with_relay }
import ./scenes/samples { four_things, leaving }

// Nothing goes before that minute, and one mail has gone just after it.
fn Inbox.expect_at(edit self, day_and_time: Str, kind: mailing.Kind, code: Str, to: Str = "maya") {
  move_clock_to(in_2027(day_and_time) - 1m)
  expect @mail_within(5s).is_empty()
  on_the_dot = @mail_by(day_and_time)
  scenarios.move_clock(55s)
  expect (on_the_dot + @mail_within(5s)) is [sent] and is_mail(sent, kind, code, to)
}

// ## When mail goes

test "a guest is mailed as their form opens, and reminded once unless they've finished"
    with scenarios {
  answered = each(0, 2, 3)
  play(() => {
    cottage = cottage_with(four_things)
    var inbox = new_inbox()
    code = cottage.book("Maya", "2027-03-10", has_address: true)
    _ = cottage.add_stay(leaving("Noor", "2027-03-10"))
    inbox.expect_at("03-09 11:00", :link, code)
    expect cottage.stay("Maya").asked.is_empty()

    expect inbox.mail_by("03-10 12:00").is_empty()
    if answered > 0 {
      for name in start_form(code)[..answered] { reply(code, name, :fine) }
    }

    if answered < 3 { inbox.expect_at("03-11 11:00", :reminder, code) }
    restart()
    for later in ["03-11 11:15", "03-12 11:15", "03-13 10:59", "03-14 11:00"] {
      expect inbox.mail_by(later).is_empty()
    }

    for sent in inbox.since.outgoing_calls("MAIL") {
      expect ["Hi Maya", "Dune Cottage", "closes on 13 March at 11:00"].all(
        it => sent.body.contains(it)
      )
    }

    expect inbox.since.places_reached(code) == [:mail("maya@example.com")]
    for secret in ["Noor", "Drain", "Tap"] { expect inbox.since.places_reached(secret).is_empty() }
  })
}

test "a guest who has left is mailed at once, and reminded a day later if their form is open"
    with scenarios {
  play(() => {
    cottage = cottage_with(four_things)
    var inbox = new_inbox()
    (noor, olu) = (
      cottage.book("Noor", "2027-02-27", has_address: true),
      cottage.book("Olu", "2027-02-26", has_address: true),
    )
    sent = inbox.mail_by("03-01 09:01")
    expect sent.size == 2
      and sent.any(it => is_mail(it, :link, noor, "noor"))
      and sent.any(it => is_mail(it, :link, olu, "olu"))
    inbox.expect_at("03-02 09:01", :reminder, noor, "noor")
    expect inbox.mail_by("03-03 09:05").is_empty()
  })
}

test "a corrected address gets a new link, and one that a stranger stopped stays stopped"
    with scenarios {
  play(() => {
    cottage = cottage_with(four_things)
    var inbox = new_inbox()
    mistyped = leaving("Maya", "2027-03-10", address: "mya@example.com")
    first = cottage.add_stay(mistyped).code
    inbox.expect_at("03-09 11:00", :link, first, "mya")
    go_to("03-09 12:00")
    _ = start_form(first)
    anonymous().send(Server.checkout.stop_mail(first))

    go_to("03-09 13:00")
    second = cottage.set_address("Maya", "maya@example.com")
    expect start_form(first) fails e and e.kind is :not_found
    expect inbox.mail_by("03-09 13:01") is [sent] and is_mail(sent, :link, second)
    expect start_form(second) == ["Drain", "Light", "Grill"]

    go_to("03-09 14:00")
    expect cottage.set_address("Maya", "MYA@example.com") != second
    for later in ["03-09 14:15", "03-11 11:15"] { expect inbox.mail_by(later).is_empty() }
  })
}

test "mail follows a moved checkout and a corrected time zone" with scenarios {
  play(() => {
    cottage = cottage_with(four_things)
    var inbox = new_inbox()
    code = cottage.book("Maya", "2027-03-10", has_address: true)
    maya = cottage.stay("Maya")
    go_to("03-05 09:00")
    moved = Edit.of(maya.details, leaving("Maya", "2027-03-12", address: "maya@example.com"))
    _ = cottage.host.send(Server.stays.update(cottage.id, maya.id, moved))
    cottage.set_time_zone("America/New_York")
    inbox.expect_at("03-11 16:00", :link, code)
    expect inbox.since.outgoing_calls("MAIL")[0].body.contains("closes on 15 March at 12:00")
    inbox.expect_at("03-13 16:00", :reminder, code)
  })
}

test "mail waits until a thing is in use, and the reminder counts from that mail" with scenarios {
  play(() => {
    cottage = cottage_with(four_things)
    var inbox = new_inbox()
    code = cottage.book("Maya", "2027-03-10", has_address: true)
    cottage.set_paused(four_things, true)
    for early in ["03-09 11:15", "03-10 15:00"] { expect inbox.mail_by(early).is_empty() }
    cottage.set_paused(["Drain"], false)
    expect inbox.mail_by("03-10 15:01") is [sent] and is_mail(sent, :link, code)
    inbox.expect_at("03-11 15:01", :reminder, code)
  })
}

test "each new link is mailed, and puts off the reminder but brings no second one" with scenarios {
  play(() => {
    cottage = cottage_with(four_things)
    var inbox = new_inbox()
    inbox.expect_at("03-09 11:00", :link, cottage.book("Maya", "2027-03-10", has_address: true))
    expect inbox.mail_by("03-10 20:00").is_empty()
    second = cottage.replace_link("Maya")
    expect inbox.mail_by("03-10 20:01") is [sent] and is_mail(sent, :link, second)
    inbox.expect_at("03-11 20:01", :reminder, second)
    third = cottage.replace_link("Maya")
    expect inbox.mail_by("03-11 20:03") is [again] and is_mail(again, :link, third)
    expect inbox.mail_by("03-12 21:00").is_empty()
  })
}

// ## When the relay or the server fails

test "after an outage and a restart, a guest is sent what they're owed by then" with scenarios {
  set_time_limit(2m)
  (is_removed, back_at) =
    each((false, "03-09 15:00"), (true, "03-09 15:00"), (false, "03-13 12:00"))
  play(() => {
    cottage = cottage_with(four_things)
    var inbox = new_inbox()
    _ = cottage.book("Maya", "2027-03-10", has_address: true)
    set_peer("smtp", :down)
    go_to("03-09 11:00")
    wait(30m)
    go_to("03-09 12:00")
    code = cottage.replace_link("Maya")
    go_to("03-09 13:00")
    restart()
    wait(1h)
    if is_removed { cottage.remove_stay("Maya") }
    go_to(back_at)
    set_peer("smtp", :ok, optional: true)

    sent = inbox.mail_within(15m)
    if is_removed or back_at != "03-09 15:00" {
      expect sent.is_empty()
    } else {
      expect sent is [only] and is_mail(only, :link, code)
    }

    expect inbox.mail_within(8h).is_empty()
  })
}

test "nothing more is tried with a link whose mail was refused for good"
    with scenarios, Relay = new_relay() {
  (kind, status) = (each(mailing.Kind.all), each(550, 554))
  play_with_relay(() => {
    cottage = cottage_with(four_things)
    var inbox = new_inbox()
    code = cottage.book("Maya", "2027-03-10", has_address: true)
    if kind is :reminder { inbox.expect_at("03-09 11:00", :link, code) }
    Relay.refuse("", :recipient, "{status} 5.1.1 No such user")
    _ = inbox.mail_by("03-11 11:00")
    Relay.accept_all()
    restart()
    expect inbox.mail_within(1h).is_empty() and inbox.mail_by("03-12 09:00").is_empty()

    new_code = cottage.replace_link("Maya")
    expect inbox.mail_by("03-12 09:01") is [sent] and is_mail(sent, :link, new_code)
    inbox.expect_at("03-13 09:01", :reminder, new_code)
  })
}

test "a mail that's put off or interrupted is tried again, and its address isn't logged"
    with scenarios {
  trouble = each(scenarios.PeerResponse.status(450), :drop, :stall)
  play(() => {
    cottage = cottage_with(four_things)
    var inbox = new_inbox()
    code = cottage.book("Maya", "2027-03-10", has_address: true)
    set_peer("smtp", trouble)
    go_to("03-09 11:00")
    _ = inbox.mail_within(30m)
    set_peer("smtp", :ok)
    expect inbox.mail_within(15m) is [sent] and is_mail(sent, :link, code)
    for secret in [code, "maya@"] { expect not inbox.since.places_reached(secret).has(:log) }
  })
}

test "a link that's replaced while the relay is confirming its mail is mailed too" with scenarios {
  play(() => {
    cottage = cottage_with(four_things)
    var inbox = new_inbox()
    _ = cottage.book("Maya", "2027-03-10", has_address: true)
    set_peer("smtp", :slow(3m))
    _ = inbox.mail_by("03-09 11:00")
    code = cottage.replace_link("Maya")
    wait(15m)
    expect inbox.since.outgoing_calls("MAIL") is [_, second] and is_mail(second, :link, code)
  })
}

test "a mail that a crash interrupts is sent once more" with scenarios {
  play(() => {
    cottage = cottage_with(four_things)
    var inbox = new_inbox()
    code = cottage.book("Maya", "2027-03-10", has_address: true)
    set_peer("smtp", :stall)
    _ = inbox.mail_by("03-09 11:00")
    scenarios.power_loss()
    set_peer("smtp", :ok)
    start([])
    expect inbox.mail_within(15m) is [sent] and is_mail(sent, :link, code)
  })
}
