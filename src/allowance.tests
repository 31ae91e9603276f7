import server/scenarios { set_peer }
import ./main { in_2027, play, restart }
import ./scenes/accounts { joined }
import ./scenes/cottage { add_house, cottage_with }
import ./scenes/guest { reply, start_form }
import ./scenes/inbox { is_mail, new_inbox, recipients }
import ./scenes/picky_relay { Relay, RelayStep, new_relay, play_with_relay }
import ./scenes/samples { four_things, many_bookings }

test "the 101st mail waits until midnight, and holds up nobody else's" with scenarios {
  set_time_limit(2m)
  play(() => {
    bo = joined("bo")
    hut = add_house(bo)
    _ = hut.add_thing("Stove")
    cottage = cottage_with(four_things)
    var inbox = new_inbox()
    expect cottage.paste(many_bookings(101)) == :done(added: 101, skipped: 0)
    expect inbox.mail_within(2m).size == 100
    expect cottage.stay("guest101").mail == :due(in_2027("03-02 00:00"))
    restart()

    _ = hut.paste(many_bookings(1, "other"))
    code = cottage.next_guest("Maya")
    reply(code, start_form(code)[0], :faulty)
    expect inbox.mail_within(2m).map(it => it.header("to"))
      == ["ann@example.com", "other1@example.com"]
    expect inbox.mail_by("03-01 23:59").is_empty()
    expect inbox.mail_by("03-02 00:00").map(it => it.header("to")) == ["guest101@example.com"]
  })
}

test "an owner's houses share the limit, which mail that didn't go doesn't use up" with scenarios {
  set_time_limit(2m)
  trouble = each(scenarios.PeerResponse.down, :status(450))
  play(() => {
    cottage = cottage_with(four_things)
    var inbox = new_inbox()
    ann = copy cottage.host
    hut = add_house(ann)
    _ = hut.add_thing("Stove")
    (rui, _) = hut.add_cohost("rui")
    set_peer("smtp", trouble)
    _ = cottage.paste(many_bookings(60))
    _ = hut.as_host(rui).paste(many_bookings(60, "other"))
    _ = inbox.mail_within(30m)
    set_peer("smtp", :ok)
    sent = inbox.mail_within(7m) + inbox.mail_within(8m)
    expect sent.size == 100 and Set.of(sent.map(it => it.header("to"))).size == 100
    expect inbox.mail_by("03-01 23:59").is_empty()
    expect inbox.mail_within(2m).size == 20
  })
}

// ## Mail that's put off

const unknown_domain = "450 4.1.2 Recipient address rejected: Domain not found"

// These check out before those of `many_bookings`, so their mail has been due longer.
fn stuck_bookings(count: Int) -> Text {
  List.filled_by(count, i => "stuck{i}, 2027-03-01, 09:00, stuck{i}@lost.example").join("\n")
}

test "100 guests whose mail is put off don't keep another's waiting"
    with scenarios, Relay = new_relay() {
  set_time_limit(2m)
  play_with_relay(() => {
    cottage = cottage_with(four_things)
    var inbox = new_inbox()
    Relay.refuse("@lost.example", :recipient, unknown_domain)
    _ = cottage.paste(stuck_bookings(100))
    code = cottage.book("Maya", has_address: true)
    expect inbox.mail_within(14m) is [sent] and is_mail(sent, :link, code)
  })
}

test "one who is put off leaves room for 100 others, and then waits for the next day"
    with scenarios, Relay = new_relay() {
  set_time_limit(2m)
  play_with_relay(() => {
    cottage = cottage_with(four_things)
    var inbox = new_inbox()
    Relay.refuse("@lost.example", :recipient, unknown_domain)
    _ = cottage.paste("{stuck_bookings(1)}\n{many_bookings(100)}")
    expect Set.of(inbox.mail_within(14m).map(it => it.header("to"))).size == 100
    expect inbox.mail_within(45m).is_empty()
    Relay.accept_all()
    expect inbox.mail_within(1h).is_empty() and inbox.mail_by("03-01 23:59").is_empty()
    expect inbox.mail_within(2m).map(it => it.header("to")) == ["stuck0@lost.example"]
  })
}

test "after trouble with the sender, what has been due longest still goes first"
    with scenarios, Relay = new_relay() {
  set_time_limit(2m)
  play_with_relay(() => {
    cottage = cottage_with(four_things)
    var inbox = new_inbox()
    Relay.refuse("", :recipient, "550 5.1.8 Sender address rejected")
    _ = cottage.paste("{many_bookings(20)}\n{stuck_bookings(100)}")
    expect inbox.mail_within(7m).is_empty()
    restart()
    Relay.accept_all()
    sent = recipients(inbox.mail_within(8m))
    expect sent.size == 100 and sent.all(it => it.ends_with("@lost.example"))

    // Nor do those who are left over lose their place to the next day's guests.
    _ = cottage.paste(many_bookings(100, "next", "2027-03-02"))
    next_day = recipients(inbox.mail_by("03-02 00:00") + inbox.mail_within(2m))
    expect next_day.size == 100 and next_day.count(it => it.starts_with("guest")) == 20
  })
}

table Delay      | reply: Str {
  unknown_domain | unknown_domain
  closing        | "421 4.7.0 Too many errors"
  policy         | "554 5.7.1 Relay access denied"
  signed_out     | "530 5.7.0 Authentication required"
  silence        | ""
}

type Room = Int where 1 <= it <= 100
type Crowd = Int where 0 <= it <= 120

test "whatever is put off, the day's room goes to the others who have waited longest" (
  room: Room,
  stuck: Crowd,
  good: Crowd,
  is_late: Bool,
  delay: Delay,
) with scenarios, Relay = new_relay() {
  set_time_limit(5m)

  // Each silence takes a minute to find, so only a few fit in the time that a mail may take.
  count = if delay is :silence { stuck % 8 } else { stuck }
  play_crowd(
    room,
    count,
    good,
    if is_late and delay is not :silence { :last_line } else { :recipient },
    delay,
  )
}

test "so does the last of it, behind a long line" with scenarios, Relay = new_relay() {
  set_time_limit(5m)
  (stuck, step, delay) = each(
    (120, RelayStep.recipient, Delay.unknown_domain),
    (120, RelayStep.last_line, Delay.policy),
    (5, RelayStep.recipient, Delay.silence),
  )
  play_crowd(1, stuck, 3, step, delay)
}

fn play_crowd(room: Int, stuck: Int, good: Int, step: RelayStep, delay: Delay) {
  play_with_relay(() => {
    cottage = cottage_with(four_things)
    var inbox = new_inbox()
    _ = cottage.paste(many_bookings(100 - room, "early"))
    expect inbox.mail_within(2m).size == 100 - room

    Relay.refuse("@lost.example", step, delay.reply)
    _ = cottage.paste(stuck_bookings(stuck))
    _ = cottage.paste(many_bookings(good))
    to_good = min(room, good)
    expect recipients(inbox.mail_within(7m) + inbox.mail_within(8m))
      == List.filled_by(to_good, i => "guest{i + 1}@example.com").sorted()

    Relay.accept_all()
    later = recipients(inbox.mail_within(7m) + inbox.mail_within(8m))
    expect later.size == min(room - to_good, stuck) and Set.of(later).size == later.size
    expect later.all(it => it.ends_with("@lost.example"))
  })
}
