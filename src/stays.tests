import test_tabs { css }
import time
import tzdata
import server/scenarios { TestClient, anonymous, move_clock }
import ./checkout { Cottage }
import ./houses { add_house, set_time_zone }
import ./main { go_to, in_2027, play }
import ./things { add_thing }
import ./scenes/accounts { joined }
import ./scenes/samples { as_email, leaving }

pub fn add_stay(host: TestClient, house_id: Str, details: StayDetails) -> ListedStay {
  id = host.send(Server.stays.add(house_id, details))
  current_stays(host, house_id).first_where(it => it.id == id) else panic("it isn't listed")
}

pub fn current_stays(host: TestClient, house_id: Str) -> List<ListedStay> {
  host.send(Server.stays.current(house_id)).stays
}

pub fn find_stay(cottage: Cottage, name: Str) -> ListedStay {
  every_stay(cottage.host, cottage.id).first_where(it => it.details.guest_name == name)
    else panic("they aren't listed")
}

// Returns the guest's code afterward.
pub fn set_address(cottage: Cottage, name: Str, address: Str?) -> Text {
  was = find_stay(cottage, name)
  change = Edit.of(was.details, StayDetails { ..was.details, address: address.map(as_email) })
  _ = cottage.host.send(Server.stays.update(cottage.id, was.id, change))
  find_stay(cottage, name).code
}

test "a form is open from a day before checkout until three days after" {
  leaves_at = Moment.epoch()
  offsets = [-24h - 1ms, -24h, 72h - 1ms, 72h]
  expect offsets.map(offset => Stay { leaves_at }.phase(leaves_at + offset))
    == [:upcoming, :open, :open, :closed]
}

test "checkout is by the clock at the house" with scenarios {
  play(() => {
    ann = joined("ann")
    (tokyo, denver) =
      (add_house(ann, time_zone: "Asia/Tokyo"), add_house(ann, time_zone: "America/Denver"))
    tomorrow = leaving("Maya", "2027-03-02")
    (east, west) = (add_stay(ann, tokyo, tomorrow), add_stay(ann, denver, tomorrow))
    expect east.phase is :open and west.phase is :upcoming
    expect east.details == tomorrow and west.details == tomorrow

    // It's 18:00 in Tokyo and 02:00 in Denver.
    expect "{ann.send(Server.stays.current(tokyo)).next_day}" == "2027-03-02"
    expect "{ann.send(Server.stays.current(denver)).next_day}" == "2027-03-01"
  })
}

// Returns when the guest is told that their form opens, which is a day before they check out.
fn opening_of(listed_stay: ListedStay) -> Moment {
  anonymous().send(Server.checkout.page(listed_stay.code)).opens_at
}

test "a checkout at an hour that comes twice, or never, takes the later moment" with scenarios {
  play(() => {
    ann = joined("ann")
    berlin = add_house(ann, time_zone: "Europe/Berlin")
    (never_comes, comes_twice) =
      (leaving("Maya", "2027-03-28", "02:30"), leaving("Noor", "2027-10-31", "02:30"))
    expect opening_of(add_stay(ann, berlin, never_comes)) == time.parse("2027-03-27T01:30:00Z")
    expect opening_of(add_stay(ann, berlin, comes_twice)) == time.parse("2027-10-30T01:30:00Z")
  })
}

test "a checkout that's long past or far away is refused" with scenarios {
  play(() => {
    ann = joined("ann")
    house_id = add_house(ann)
    expect add_stay(ann, house_id, leaving("Maya", "2027-02-26", "09:30")).phase is :open
    expect add_stay(ann, house_id, leaving("Maya", "2027-02-26", "09:00")) fails e
      and e.message.contains("over 3 days ago")
    expect add_stay(ann, house_id, leaving("Maya", "2030-03-01", "23:59")).phase is :upcoming
    for far in [leaving("Maya", "2030-03-02", "00:00"), leaving("Maya", "9999-12-31")] {
      expect add_stay(ann, house_id, far) fails e and e.message.contains("over 3 years away")
    }
  })
}

test "stays go by checkout, and move to the past a page at a time" with scenarios {
  play(() => {
    ann = joined("ann")
    (earlier_house, house_id, later_house) = (add_house(ann), add_house(ann), add_house(ann))
    for other in [earlier_house, later_house] {
      for day in ["2027-03-01", "2027-04-01"] {
        _ = add_stay(ann, other, leaving("Elsewhere", day))
      }
    }

    for day in reverse 1..=25 {
      _ = add_stay(ann, house_id, leaving("{day}", "2027-03-{day.zero_pad(2)}"))
    }

    move_clock(24h * 25)  // It's March 26 at 09:00, so the form of March 23 is still open.
    expect current_stays(ann, house_id).map(it => it.details.guest_name) == ["23", "24", "25"]

    first = ann.send(Server.stays.past(house_id, none))
    expect first.stays.size == 20 and first.stays[0].details.guest_name == "22"
    second = ann.send(Server.stays.past(house_id, first.next))
    expect second.stays.map(it => it.details.guest_name) == ["2", "1"] and second.next is none
  })
}

// ## Correcting the time zone

test "a corrected time zone keeps the hour of a guest who is still to start, and of no other"
    with scenarios {
  play(() => {
    ann = joined("ann")
    house_id = add_house(ann, time_zone: "America/New_York")
    _ = add_thing(ann, house_id, "Drain")
    guests = [leaving("Maya", "2027-03-10"), leaving("Noor", "2027-03-10"), leaving("Olu")]
    [maya, noor, _] = guests.map(it => add_stay(ann, house_id, it)) else panic("there are three")
    go_to("03-09 17:00")
    expect checkout.start_form(noor.code) == ["Drain"]
    _ = add_thing(ann, house_id, "Light")

    go_to("03-09 18:00")
    set_time_zone(ann, house_id, "Europe/Lisbon")
    expect current_stays(ann, house_id).map(it => (it.details, it.code)) == [
      (leaving("Maya", "2027-03-10", "11:00"), maya.code),
      (leaving("Noor", "2027-03-10", "16:00"), noor.code),
    ]

    expect ann.send(Server.stays.past(house_id, none)).stays.map(it => it.details)
      == [leaving("Olu", "2027-03-01", "16:00")]
    expect checkout.start_form(noor.code) == ["Drain"]
    go_to("03-13 10:59")
    expect anonymous().send(Server.checkout.page(maya.code)).phase is :open
    go_to("03-13 11:00")
    expect anonymous().send(Server.checkout.page(maya.code)).phase is :closed
  })
}

test "a new time zone moves no started guest's checkout, even if they're then renamed"
    with scenarios {
  play(() => {
    cottage = checkout.cottage_with(["Drain"])
    (ann, house_id) = (copy cottage.host, copy cottage.id)
    maya = add_stay(ann, house_id, leaving("Maya"))
    _ = checkout.start_form(maya.code)
    set_time_zone(ann, house_id, "Asia/Tokyo")

    shown = copy current_stays(ann, house_id)[0].details
    expect shown == leaving("Maya", "2027-03-01", "20:00")
    _ = ann.send(Server.stays.update(house_id, maya.id, Edit.of(shown, StayDetails {
      ..shown,
      guest_name: "Maia",
    })))

    expect opening_of(maya) == in_2027("02-28 11:00")
  })
}

test "in a new time zone, an hour that comes twice, or never, takes the later moment"
    with scenarios {
  play(() => {
    ann = joined("ann")
    house_id = add_house(ann)
    guests = [leaving("Maya", "2027-03-28", "02:30"), leaving("Noor", "2027-10-31", "02:30")]
    added = guests.map(it => add_stay(ann, house_id, it))
    set_time_zone(ann, house_id, "Europe/Berlin")
    expect added.map(opening_of) == [in_2027("03-27 01:30"), in_2027("10-30 01:30")]
  })
}

test "the limits on entering a checkout don't refuse a new time zone" with scenarios {
  play(() => {
    ann = joined("ann")
    house_id = add_house(ann)
    (oldest, furthest) = (leaving("Maya", "2027-02-26", "10:00"), leaving("Noor", "2030-03-01"))
    for details in [oldest, furthest] { _ = add_stay(ann, house_id, details) }

    // It's still February 28 in Honolulu, and Maya's form closed hours ago in Tokyo.
    for name in ["Pacific/Honolulu", "Asia/Tokyo"] { set_time_zone(ann, house_id, name) }
    expect current_stays(ann, house_id).map(it => it.details) == [furthest]
    expect ann.send(Server.stays.past(house_id, none)).stays.map(it => it.details) == [oldest]
  })
}

// This picks one of all the zones, and wraps around.
type AnyZone = u16

// A checkout, in hours from the first minute of the scene.
data Booking { hours: Int, wants_to_start: Bool } where -70 <= hours <= 100
type Bookings = List<Booking> where it.size <= 6
type Wait = Int where 0 <= it <= 100

test "between any two time zones, a stay keeps its hour if it's still to start, or else its moment" (
  first: AnyZone,
  second: AnyZone,
  bookings: Bookings,
  hours_later: Wait,
) with scenarios {
  set_time_limit(2m)
  names = tzdata.names()
  (from, to) = (names[Int(first) % names.size], names[Int(second) % names.size])
  clock_at_house = tzdata.load(from) else panic("it's listed")
  play(() => {
    ann = joined("ann")
    (house_id, neighbor) = (add_house(ann, time_zone: from), add_house(ann, time_zone: from))
    _ = add_thing(ann, house_id, "Drain")
    next_door = add_stay(ann, neighbor, leaving("Olu"))
    for booking in bookings {
      wall = clock_at_house.to_local(in_2027("03-01 09:00") + 1h * booking.hours)
      added =
        add_stay(ann, house_id, StayDetails { guest_name: "Maya", day: wall.date, time: wall.time })
      if booking.wants_to_start and added.phase is :open { _ = checkout.start_form(added.code) }
    }

    move_clock(1h * hours_later)
    before = (every_stay(ann, house_id) + [next_door]).map(it => (it, opening_of(it)))
    set_time_zone(ann, house_id, to)
    after = every_stay(ann, house_id) + every_stay(ann, neighbor)
    for (was, opening) in before {
      shown = after.first_where(it => it.id == was.id) else panic("it's still listed")
      expect (shown.code, shown.asked) == (was.code, was.asked)
      if was.id != next_door.id and was.asked.is_empty() and was.phase is not :closed {
        expect shown.details == was.details
      } else {
        expect opening_of(shown) == opening
      }
    }
  })
}

fn every_stay(host: TestClient, house_id: Str) -> List<ListedStay> {
  current_stays(host, house_id) + host.send(Server.stays.past(house_id, none)).stays
}

// ## Through the page

test "a host adds a guest, and copies a message with their link" with scenarios, test_tabs {
  play(() => {
    ann = joined("ann")
    house_id = add_house(ann, time_zone: "Asia/Tokyo")
    tab = ann.open_tab("/houses/{house_id}/guests")
    tab.click("Add a guest")
    tab.type("Guest's name", "Maya")
    tab.click("Make their link")
    tab.click("Copy message")

    message = tab.copied() else ""
    expect message.starts_with("Hi Maya")
    expect message.ends_with("/checkout/{current_stays(ann, house_id)[0].code}")
    tab.click("Done")
    expect tab.texts(css(".stay small")) == ["Checkout Mar 2, 2027 at 11:00 AM"]
    expect tab.texts(css(".stay-heading > .badge")) == ["Ready to start"]
  })
}

test "a host moves a checkout, replaces the link and removes the guest" with scenarios, test_tabs {
  play(() => {
    ann = joined("ann")
    house_id = add_house(ann)
    old_code = add_stay(ann, house_id, leaving("Maya")).code
    tab = ann.open_tab("/houses/{house_id}/guests")
    tab.click("More for Maya")
    tab.click("Edit")
    tab.type("Checkout day", "2026-03-09")
    tab.click("Save")
    expect tab.is_visible("That's over 3 days ago, so their form would be closed already.")
    tab.type("Checkout day", "2027-03-09")
    tab.click("Save")
    expect tab.texts(css(".stay small")) == ["Checkout Mar 9, 2027 at 11:00 AM"]
    expect tab.texts(css(".stay-heading > .badge")) == ["Not open yet"]

    tab.click("More for Maya")
    tab.click("Replace link")
    tab.click("Replace it")
    new_code = copy current_stays(ann, house_id)[0].code
    expect new_code != old_code and tab.has_text(css(".message"), new_code)
    tab.click("Done")

    tab.click("More for Maya")
    tab.click("Remove")
    tab.click("Remove them")
    expect tab.count(css(".stay")) == 0
  })
}

test "each guest's button shows their own link, and earlier guests have none"
    with scenarios, test_tabs {
  play(() => {
    ann = joined("ann")
    house_id = add_house(ann)
    guests = [leaving("Maya"), leaving("Omar", "2027-03-20"), leaving("Noor", "2027-03-06")]
    codes = guests.map(details => add_stay(ann, house_id, details).code)
    move_clock(24h * 5)
    tab = ann.open_tab("/houses/{house_id}/guests")
    expect tab.texts(css(".current h3, .current .badge"))
      == ["Noor", "Ready to start", "Omar", "Not open yet"]
    expect tab.texts(css(".past h3, .past .badge")) == ["Maya", "Never started"]
    expect not tab.is_visible("Link for Maya")
    tab.click("Link for Omar")
    tab.click("Copy link")
    expect (tab.copied() else "").ends_with("/checkout/{codes[1]}")
  })
}

test "a host can end a link after its form has closed, since it still shows the guest's notes"
    with scenarios, test_tabs {
  play(() => {
    cottage = checkout.cottage_with(["Lamp"])
    code = cottage.next_guest("Maya")
    _ = checkout.start_form(code)
    checkout.reply(code, "Lamp", :faulty, "Call me on 555-0100")
    move_clock(24h * 5)
    expect anonymous().send(Server.checkout.page(code)).questions[0].note == "Call me on 555-0100"

    tab = cottage.host.open_tab("/houses/{cottage.id}/guests")
    tab.click("More for Maya")
    tab.click("End their link")
    tab.click("End it")
    expect tab.is_visible("Maya's link no longer works.")
    expect anonymous().send(Server.checkout.page(code)) fails e and e.kind is :not_found
    expect tab.texts(css(".asked q")) == ["Call me on 555-0100"]
  })
}

test "whatever stage a stay is at, the page can shut out its link, and no other"
    with scenarios, test_tabs {
  (phase, has_started) = (each(Phase.all), each(false, true))
  if phase is :upcoming and has_started { return }
  play(() => {
    cottage = checkout.cottage_with(["Lamp"])
    day = if phase is :upcoming { "2027-03-09" } else { "2027-03-01" }
    codes =
      ["Maya", "Noor"].map(name => add_stay(cottage.host, cottage.id, leaving(name, day)).code)
    if has_started { _ = checkout.start_form(codes[0]) }
    if phase is :closed { move_clock(24h * 5) }
    expect anonymous().send(Server.checkout.page(codes[0])).phase == phase

    tab = cottage.host.open_tab("/houses/{cottage.id}/guests")
    tab.click("More for Maya")
    tab.click(if phase is :closed { "End their link" } else { "Replace link" })
    tab.click(if phase is :closed { "End it" } else { "Replace it" })
    expect codes.map(code => anonymous().post_call(Server.checkout.page(code)).status())
      == [404, 200]
  })
}

// ## Addresses

test "only changing or clearing an address replaces the link" with scenarios {
  play(() => {
    cottage = checkout.cottage_with(["Lamp"])
    var code = cottage.next_guest("Maya")
    edits: List<(Str?, Bool)> = [
      (none, true),
      ("mya@example.com", true),
      ("MYA@Example.com", true),
      ("maya@example.com", false),
      (none, false),
    ]

    for (address, keeps_link) in edits {
      new_code = set_address(cottage, "Maya", address)
      expect (new_code == code) == keeps_link
      expect anonymous().post_call(Server.checkout.page(code)).status()
        == if keeps_link { 200 } else { 404 }
      page = anonymous().post_call(Server.checkout.page(new_code))
      expect page.contains("Maya") and not page.contains("@")
      code = new_code
    }
  })
}

test "the server refuses a malformed address, whatever the page does" with scenarios {
  play(() => {
    cottage = checkout.cottage_with([])
    adding = Server.stays.add(cottage.id, leaving("Maya", address: "maya@example.com"))
    for typed in [
      "maya-at-example",
      "maya@",
      "a@example.com, b@example.com",
      `a@example.com\r\nBcc: b`,
    ] {
      var call = cottage.host.new_call(adding)
      call.body = call.body.replace("maya@example.com", typed)
      expect call.send().status() == 400
    }

    expect current_stays(cottage.host, cottage.id).is_empty()
  })
}

test "a host types an address, and is warned before changing it" with scenarios, test_tabs {
  play(() => {
    (cottage, field) = (checkout.cottage_with([]), "Email address (optional)")
    tab = cottage.host.open_tab("/houses/{cottage.id}/guests")
    tab.click("Add a guest")
    tab.type("Guest's name", "Maya")
    tab.type(field, "maya@example")
    tab.click("Make their link")
    expect tab.attribute(field, "aria-invalid") == "true" and tab.count(css(".stay")) == 0
    tab.type(field, "Maya@example.com")
    tab.click("Make their link")
    tab.click("Done")

    tab.click("More for Maya")
    tab.click("Edit")
    expect tab.value(field) == "maya@example.com"
    expect tab.has_text(css(".alert"), "Changing or clearing this address replaces their link")
    tab.type(field, "")
    tab.click("Save")
    expect find_stay(cottage, "Maya").details.address is none

    tab.click("More for Maya")
    tab.click("Edit")
    expect tab.count(css(".alert")) == 0
  })
}
