import server/scenarios {
  OutgoingCall, becomes_true, checkpoint, consistently, kill, last_as_reply, move_clock, set_peer,
  start, wait,
}
import ./cohosts
import ./main { play, restart }
import ./scenes/cottage { Cottage, cottage_with }
import ./scenes/guest { reply, start_form }
import ./scenes/inbox { new_inbox, recipients }
import ./scenes/picky_relay { Relay, RelayStep, new_relay, play_with_relay }
import ./scenes/samples { four_things }

test "each host is mailed about a fault, and about no other answer" with scenarios {
  play(() => {
    cottage = cottage_with(["Drain", "Porch\r\nlight", "Oven"])
    (_, maya, since) = (cottage.add_cohost("rui"), cottage.next_guest("Maya"), checkpoint())
    _ = start_form(maya)
    reply(maya, "Drain", :fine)
    reply(maya, "Oven", :unused)
    reply(maya, "Porch\r\nlight", :faulty, "It flickers")
    expect becomes_true(20s, () => since.outgoing_calls("MAIL").size == 2)
    expect consistently(20s, () => since.outgoing_calls("MAIL").size == 2)

    link = "https://app.example/houses/{cottage.id}/things/{cottage.thing("Porch\r\nlight").id}"
    for host in ["ann", "rui"] {
      received = last_as_reply(since.outgoing_calls("MAIL {host}@example.com"))
      expect received.header("subject") == "Fault at Dune Cottage: Porch light"
      expect received.contains("It flickers") and received.contains(link)
    }

    expect since.places_reached("Maya").is_empty() and since.places_reached(maya).is_empty()
  })
}

test "a notice outlasts an outage and a restart, but not its host's removal" with scenarios {
  play(() => {
    cottage = cottage_with(["Lamp"])
    ((_, rui_id), maya) = (cottage.add_cohost("rui"), cottage.next_guest("Maya"))
    _ = start_form(maya)
    set_peer("smtp", :down)
    reply(maya, "Lamp", :faulty)
    cottage.host.send(Server.cohosts.remove(cottage.id, rui_id))
    kill()

    since = checkpoint()
    set_peer("smtp", :ok)
    start([])
    expect becomes_true(15m, () => since.outgoing_calls("MAIL ann@example.com").size == 1)
    expect consistently(2m, () => since.outgoing_calls("MAIL").size == 1)
  })
}

// ## Trouble that lasts

fn report_drain(cottage: Cottage, guests: Int = 1) {
  codes = List.filled_by(guests, _ => cottage.next_guest("Maya"))
  for code in codes { _ = start_form(code) }
  for code in codes { reply(code, "Drain", :faulty) }
}

fn hosts_told(sent: [OutgoingCall]) -> List<Text> {
  expect sent.all(it => it.header("subject").starts_with("Fault at Dune Cottage"))
  recipients(sent)
}

test "a notice outlasts an outage of 74 hours, but not one of 15 days" with scenarios {
  set_time_limit(2m)
  outage = each(74h, 360h)
  play(() => {
    cottage = cottage_with(four_things)
    var inbox = new_inbox()
    set_peer("smtp", :down)
    report_drain(cottage)
    wait(24h)
    restart()
    wait(outage - 24h)
    set_peer("smtp", :ok, optional: true)
    expect hosts_told(inbox.mail_within(1h)).join(" ")
      == if outage == 74h { "ann@example.com" } else { "" }
    expect inbox.mail_within(24h).is_empty()
    expect cottage.faults() is [fault] and fault.thing_name == "Drain"
  })
}

test "a full mailbox delays that host's notice, and no other's"
    with scenarios, Relay = new_relay() {
  set_time_limit(2m)
  play_with_relay(() => {
    cottage = cottage_with(four_things)
    var inbox = new_inbox()
    _ = cottage.add_cohost("rui")
    _ = inbox.mail_within(5s)  // Rui's code to join
    Relay.refuse("ann@example.com", :recipient, "552 5.2.2 Mailbox full")
    report_drain(cottage)
    expect hosts_told(inbox.mail_within(15m)) == ["rui@example.com"]
    expect inbox.mail_within(48h).is_empty()
    Relay.accept_all()
    expect hosts_told(inbox.mail_within(1h)) == ["ann@example.com"]
    expect inbox.mail_within(24h).is_empty()
  })
}

test "a notice ends if its host's address doesn't exist" with scenarios, Relay = new_relay() {
  status = each("5.1.1", "5.1.3", "5.1.6", "5.1.10")
  play_with_relay(() => {
    cottage = cottage_with(four_things)
    var inbox = new_inbox()
    Relay.refuse("ann@example.com", :recipient, "550 {status} No such user")
    report_drain(cottage)
    expect inbox.mail_within(1m).is_empty() and inbox.since.was_logged("550 {status}")
    Relay.accept_all()
    expect inbox.mail_within(1h).is_empty()
  })
}

test "but not if it's ambiguous" with scenarios, Relay = new_relay() {
  play_with_relay(() => {
    cottage = cottage_with(four_things)
    var inbox = new_inbox()
    Relay.refuse("ann@example.com", :recipient, "550 5.1.4 Ambiguous address")
    report_drain(cottage)
    expect inbox.mail_within(1m).is_empty() and inbox.since.was_logged("550 5.1.4")
    Relay.accept_all()
    expect hosts_told(inbox.mail_within(1h)) == ["ann@example.com"]
  })
}

table Refusal      | reply: Str {
  mailbox_full     | "552 5.2.2 <ann@example.com>: Mailbox full"
  mailbox_disabled | "550 5.2.1 Mailbox disabled"
  bad_sender       | "550 5.1.8 Sender address rejected"
  policy           | "554 5.7.1 Relay access denied"
  signed_out       | "530 5.7.0 Authentication required"
  too_large        | "552 5.3.4 Message too big"
  unexplained      | "550 Rejected"
  later            | "450 4.1.1 Try later"
  closing          | "421 4.3.2 Shutting down"
}

type Trouble = outage | silence | refusal(RelayStep, Refusal)
type Days = Int where 0 <= it <= 15
type Reports = Int where 1 <= it <= 12

test "whatever the trouble, each host has each notice once if it ends within 14 days" (
  trouble: Trouble,
  days: Days,
  reports: Reports,
  restarts: Bool,
) with scenarios, Relay = new_relay() {
  set_time_limit(5m)
  play_trouble(trouble, 24h * days, reports, restarts)
}

test "that holds for a backlog, in the last hour of those days"
    with scenarios, Relay = new_relay() {
  set_time_limit(5m)
  trouble = each(
    Trouble.outage,
    :silence,
    :refusal(:last_line, :mailbox_full),
    :refusal(:recipient, :signed_out),
  )
  play_trouble(trouble, 335h, reports: 12, restarts: false)
}

// The trouble lasts for half an hour plus `longer`. Once the relay has an address, it's only Ann's.
fn play_trouble(trouble: Trouble, longer: Duration, reports: Int, restarts: Bool) {
  play_with_relay(() => {
    cottage = cottage_with(four_things)
    var inbox = new_inbox()
    _ = cottage.add_cohost("rui")
    _ = inbox.mail_within(5s)  // Rui's code to join
    match trouble {
      :outage => set_peer("smtp", :down)
      :silence => Relay.refuse("ann@example.com", :recipient, "")
      :refusal(:sender, refusal) => Relay.refuse("", :sender, refusal.reply)
      :refusal(step, refusal) => Relay.refuse("ann@example.com", step, refusal.reply)
    }

    report_drain(cottage, reports)
    (for_ann, for_rui) =
      (List.filled(reports, Text("ann@example.com")), List.filled(reports, Text("rui@example.com")))
    stops_all = trouble is :outage | :refusal(:sender, _)
    expect hosts_told(inbox.mail_within(15m)) == if stops_all { [] } else { for_rui }

    move_clock(longer)
    if restarts { restart() }
    expect inbox.mail_within(15m).is_empty()
    set_peer("smtp", :ok, optional: true)
    Relay.accept_all()
    held_up = if stops_all { for_ann + for_rui } else { for_ann }
    expect hosts_told(inbox.mail_within(1h)) == if longer < 24h * 14 { held_up } else { [] }
    expect not inbox.since.places_reached("ann@").has(:log)
  })
}
