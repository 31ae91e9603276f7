import calls { Edit }
import codec
import zone { Zone }
import server/access_test { Customer }
import server/request_search
import server/scenarios { TestClient, anonymous, move_clock }
import ../share/stay_details { StayDetails }
import ./account
import ../share/thing_details { ThingDetails }
import ./checkout
import ./cohosts
import ./main { play, scene_time }
import ./stays
import ./things
import ./scenes/accounts { joined, signed_in }
import ./scenes/cottage { Cottage, add_house, cottage_with }
import ./scenes/guest { reply, start_form }
import ./scenes/samples { leaving }

// This fails if one host can see or change what's another's. It finds each export by itself.
test "each route keeps hosts apart" with scenarios {
  set_time_limit(5m)
  access_test.run(play, set_up_host, [
    :shared("/_calls/account/join"),
    :shared("/_calls/reset/*"),
    :shared("/_calls/houses/time_zones"),
    // Whoever has a guest's link may see and answer its questions. checkout.tests tries a link with
    // a thing that it wasn't asked about.
    :shared_input("/_calls/checkout/*", "code"),
    :shared_input("/_calls/checkout/answer", "thing_id"),
    :outlives_removal("/_calls/checkout/*"),
    // An invitation works for whoever has it, too.
    :shared_input("/_calls/cohosts/offer", "code"),
    :shared_input("/_calls/cohosts/accept", "code"),
  ])
}

// This sends thousands of made-up requests, and fails if one breaks a rule, panics or gets a 500.
// A search takes half a minute and the rules are proved too, so it has few seeds. It seldom gets as
// far as saving an answer or a repair, which season.tests does.
test "no request breaks a rule" with scenarios {
  set_time_limit(5m)
  request_search.run(play, each(1, 2, 3), set_up_host)
}

// The proofs say that a link opens only its own stay, which is no use if it can be guessed.
test "each link and invitation has 32 random hex digits" with scenarios {
  play(() => {
    cottage = cottage_with([])
    added = List.filled_by(20, _ => cottage.add_stay(leaving("Maya")))
    for stay in added {
      cottage.host.send(Server.stays.replace_link(cottage.id, stay.id))
    }

    replaced = cottage.current_stays()
    invitations = List.filled_by(20, _ => cottage.host.send(Server.cohosts.invite(cottage.id)))

    for codes in [added.map(it => it.code), replaced.map(it => it.code), invitations] {
      expect Set.of(codes).size == 20
      expect codes.all(code => codec.from_hex(code)?.size == 16)

      // A digit from a clock or a counter would hardly vary.
      for i in 0..32 { expect Set.of(codes.map(code => code[i])).size >= 4 }
    }
  })
}

// This is called for each of two hosts, on one server.
fn set_up_host(name: Str) -> Customer {
  (host, signed_out) = (with_new_password(name), joined("old-{name}"))
  expect signed_out.post("/_calls/sign_out", "").status() == 204
  cottage = add_house(host, "{name}'s house")
  (leaver, leaver_id) = cottage.add_cohost("left-{name}")
  for thing in ["kettle", "drain"] { _ = cottage.add_thing("{name}'s {thing}") }
  add_stays(cottage, name)
  for thing in ["lamp", "mistake"] { _ = cottage.add_thing("{name}'s {thing}") }
  mistake = cottage.thing("{name}'s mistake")
  weekly = Edit.of(mistake.details, ThingDetails { ..mistake.details, every_days: 7 })
  _ = host.send(Server.things.update(cottage.id, mistake.id, weekly))
  cottage.set_paused(["{name}'s mistake"], true)
  cottage.delete_thing("{name}'s mistake")
  cottage.set_flagged("{name}'s lamp")
  _ = host.send(Server.cohosts.invite(cottage.id))
  Customer {
    people: [copy host],
    refused: [(signed_out, "/_calls/account/my_name")],
    leavers: [(leaver, host.new_call(Server.cohosts.remove(cottage.id, leaver_id)))],
  }
}

fn with_new_password(name: Str) -> TestClient {
  joined(name).send(Server.account.change_password("a-password", "another-password"))
  signed_in(name, "another-password")
}

// Leaves one stay in the past and one that's current.
fn add_stays(cottage: Cottage, name: Str) {
  nearly_closed = Zone.new_utc().to_local(scene_time() - 72h + 2s)
  _ = cottage.add_stay(StayDetails {
    guest_name: "{name}'s past guest",
    day: nearly_closed.date,
    time: nearly_closed.time,
  })

  move_clock(2s)

  day = cottage.host.send(Server.stays.current(cottage.id)).next_day
  code = cottage.add_stay(
    leaving("{name}'s guest", "{day}", address: "guest-of-{name}@example.com")
  ).code
  anonymous().send(Server.checkout.stop_mail(code))
  _ = cottage.paste("{name}'s pasted guest, 2027-06-01, , pasted-by-{name}@example.com")
  for asked in start_form(code) { reply(code, asked, :faulty, "{name}'s guest's note") }
  cottage.repair("{name}'s kettle", "{name}'s repair")
  canceled = cottage.add_stay(leaving("{name}'s canceled guest", "{day}"))
  _ = cottage.host.send(
    Server.stays.update(cottage.id, canceled.id, Edit.of(canceled.details, canceled.details))
  )
  _ = cottage.replace_link("{name}'s canceled guest")
  cottage.remove_stay("{name}'s canceled guest")
}
