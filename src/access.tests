import calls { Edit, Seen }
import codec
import zone { Zone }
import server/access_test { Customer }
import server/request_search
import server/scenarios { TestClient, anonymous, move_clock }
import ../share/stay_details { StayDetails }
import ./account
import ./checkout { Cottage, reply, start_form }
import ./cohosts { add_cohost }
import ./flag { set_flagged }
import ./houses { add_house }
import ./main { play, scene_time }
import ./repairs { repair }
import ./stays { add_stay }
import ./things { add_thing }
import ./scenes/accounts { joined, signed_in }
import ./scenes/samples { leaving }

// This fails if one host can see or change what's another's. It finds each export by itself.
test "each route keeps hosts apart" with scenarios {
  set_time_limit(5m)
  access_test.run(play, set_up_host, [
    :shared("/_calls/account/join"),
    :shared("/_calls/reset/*"),
    :shared("/_calls/houses/time_zones"),
    // Whoever has a guest's link may see and answer its questions. checkout.tests tries a link with
    // a thing that it wasn't asked about.
    :shared_input("/_calls/checkout/*", "code"),
    :shared_input("/_calls/checkout/answer", "thing_id"),
    :outlives_removal("/_calls/checkout/*"),
    // An invitation works for whoever has it, too.
    :shared_input("/_calls/cohosts/offer", "code"),
    :shared_input("/_calls/cohosts/accept", "code"),
  ])
}

// This sends thousands of made-up requests, and fails if one breaks a rule, panics or gets a 500.
// A search takes half a minute and the rules are proved too, so it has one seed. It doesn't get as
// far as saving an answer or a repair, which season.tests does.
test "no request breaks a rule" with scenarios {
  set_time_limit(5m)
  request_search.run(play, 1, set_up_host)
}

// The proofs say that a link opens only its own stay, which is no use if it can be guessed.
test "each link and invitation has 32 random hex digits" with scenarios {
  play(() => {
    ann = joined("ann")
    house_id = add_house(ann)
    added = List.filled_by(20, _ => add_stay(ann, house_id, leaving("Maya")))
    for stay in added { ann.send(Server.stays.replace_link(house_id, stay.id)) }
    replaced = ann.send(Server.stays.current(house_id)).stays
    invitations = List.filled_by(20, _ => ann.send(Server.cohosts.invite(house_id)))

    for codes in [added.map(it => it.code), replaced.map(it => it.code), invitations] {
      expect Set.of(codes).size == 20
      expect codes.all(code => codec.from_hex(code)?.size == 16)

      // A digit from a clock or a counter would hardly vary.
      for i in 0..32 { expect Set.of(codes.map(code => code[i])).size >= 4 }
    }
  })
}

// This is called for each of two hosts, on one server.
fn set_up_host(name: Str) -> Customer {
  (host, signed_out) = (with_new_password(name), joined("old-{name}"))
  expect signed_out.post("/_calls/sign_out", "").status() == 204
  house_id = add_house(host, "{name}'s house")
  (leaver, leaver_id) = add_cohost(Cottage { host, id: house_id }, "left-{name}")
  for thing in ["kettle", "drain"] { _ = add_thing(host, house_id, "{name}'s {thing}") }
  add_stays(host, house_id, name)
  for thing in ["lamp", "mistake"] { _ = add_thing(host, house_id, "{name}'s {thing}") }
  mistake = Cottage { host, id: house_id }.thing("{name}'s mistake")
  host.send(Server.things.delete(house_id, mistake.id, Seen.of(mistake.details)))
  set_flagged(Cottage { host, id: house_id }, "{name}'s lamp")
  _ = host.send(Server.cohosts.invite(house_id))
  Customer {
    people: [copy host],
    refused: [(signed_out, "/_calls/account/my_name")],
    leavers: [(leaver, host.new_call(Server.cohosts.remove(house_id, leaver_id)))],
  }
}

fn with_new_password(name: Str) -> TestClient {
  joined(name).send(Server.account.change_password("a-password", "another-password"))
  signed_in(name, "another-password")
}

// Leaves one stay in the past and one that's current.
fn add_stays(host: TestClient, house_id: Str, name: Str) {
  nearly_closed = Zone.new_utc().to_local(scene_time() - 72h + 2s)
  _ = add_stay(host, house_id, StayDetails {
    guest_name: "{name}'s past guest",
    day: nearly_closed.date,
    time: nearly_closed.time,
  })

  move_clock(2s)

  day = host.send(Server.stays.current(house_id)).next_day
  code = add_stay(
    host,
    house_id,
    leaving("{name}'s guest", "{day}", address: "guest-of-{name}@example.com"),
  ).code
  anonymous().send(Server.checkout.stop_mail(code))
  _ = host.send(
    Server.stays.paste(
      house_id,
      "{name}'s pasted guest, 2027-06-01, , pasted-by-{name}@example.com",
    )
  )
  for asked in start_form(code) { reply(code, asked, :faulty, "{name}'s guest's note") }
  repair(Cottage { host, id: house_id }, "{name}'s kettle", "{name}'s repair")
  canceled = add_stay(host, house_id, leaving("{name}'s canceled guest", "{day}"))
  _ = host.send(
    Server.stays.update(house_id, canceled.id, Edit.of(canceled.details, canceled.details))
  )
  host.send(Server.stays.remove(house_id, canceled.id, Seen.of(canceled.details)))
}
