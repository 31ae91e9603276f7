import test_tabs { css }
import time
import tzdata
import server/scenarios { anonymous, move_clock }
import ./checkout
import ./main { go_to, in_2027, play }
import ./scenes/accounts { joined }
import ./scenes/cottage { add_house, cottage_with }
import ./scenes/guest { reply, start_form }
import ./scenes/samples { leaving }

test "a form is open from a day before checkout until three days after" {
  leaves_at = Moment.epoch()
  offsets = [-24h - 1ms, -24h, 72h - 1ms, 72h]
  expect offsets.map(offset => Stay { leaves_at }.phase(leaves_at + offset))
    == [:upcoming, :open, :open, :closed]
}

test "checkout is by the clock at the house" with scenarios {
  play(() => {
    ann = joined("ann")
    (tokyo, denver) =
      (add_house(ann, time_zone: "Asia/Tokyo"), add_house(ann, time_zone: "America/Denver"))
    tomorrow = leaving("Maya", "2027-03-02")
    (east, west) = (tokyo.add_stay(tomorrow), denver.add_stay(tomorrow))
    expect east.phase is :open and west.phase is :upcoming
    expect east.details == tomorrow and west.details == tomorrow

    // It's 18:00 in Tokyo and 02:00 in Denver.
    expect "{ann.send(Server.stays.current(tokyo.id)).next_day}" == "2027-03-02"
    expect "{ann.send(Server.stays.current(denver.id)).next_day}" == "2027-03-01"
  })
}

// Returns when the guest is told that their form opens, which is a day before they check out.
fn opening_of(listed_stay: ListedStay) -> Moment {
  anonymous().send(Server.checkout.page(listed_stay.code)).opens_at
}

test "a checkout at an hour that comes twice, or never, takes the later moment" with scenarios {
  play(() => {
    ann = joined("ann")
    berlin = add_house(ann, time_zone: "Europe/Berlin")
    (never_comes, comes_twice) =
      (leaving("Maya", "2027-03-28", "02:30"), leaving("Noor", "2027-10-31", "02:30"))
    expect opening_of(berlin.add_stay(never_comes)) == time.parse("2027-03-27T01:30:00Z")
    expect opening_of(berlin.add_stay(comes_twice)) == time.parse("2027-10-30T01:30:00Z")
  })
}

test "a checkout that's long past or far away is refused" with scenarios {
  play(() => {
    cottage = cottage_with([])
    expect cottage.add_stay(leaving("Maya", "2027-02-26", "09:30")).phase is :open
    expect cottage.add_stay(leaving("Maya", "2027-02-26", "09:00")) fails e
      and e.message.contains("over 3 days ago")
    expect cottage.add_stay(leaving("Maya", "2030-03-01", "23:59")).phase is :upcoming
    for far in [leaving("Maya", "2030-03-02", "00:00"), leaving("Maya", "9999-12-31")] {
      expect cottage.add_stay(far) fails e and e.message.contains("over 3 years away")
    }
  })
}

test "stays go by checkout, and move to the past a page at a time" with scenarios {
  play(() => {
    ann = joined("ann")
    (earlier_house, cottage, later_house) = (add_house(ann), add_house(ann), add_house(ann))
    for other in [earlier_house, later_house] {
      for day in ["2027-03-01", "2027-04-01"] { _ = other.add_stay(leaving("Elsewhere", day)) }
    }

    for day in reverse 1..=25 {
      _ = cottage.add_stay(leaving("{day}", "2027-03-{day.zero_pad(2)}"))
    }

    move_clock(24h * 25)  // It's March 26 at 09:00, so the form of March 23 is still open.
    expect cottage.current_stays().map(it => it.details.guest_name) == ["23", "24", "25"]

    first = ann.send(Server.stays.past(cottage.id, none))
    expect first.stays.size == 20 and first.stays[0].details.guest_name == "22"
    second = ann.send(Server.stays.past(cottage.id, first.next))
    expect second.stays.map(it => it.details.guest_name) == ["2", "1"] and second.next is none
  })
}

// ## Correcting the time zone

test "a corrected time zone keeps the hour of a guest who is still to start, and of no other"
    with scenarios {
  play(() => {
    cottage = cottage_with(["Drain"], time_zone: "America/New_York")
    guests = [leaving("Maya", "2027-03-10"), leaving("Noor", "2027-03-10"), leaving("Olu")]
    [maya, noor, _] = guests.map(it => cottage.add_stay(it)) else panic("there are three")
    go_to("03-09 17:00")
    expect start_form(noor.code) == ["Drain"]
    _ = cottage.add_thing("Light")

    go_to("03-09 18:00")
    cottage.set_time_zone("Europe/Lisbon")
    expect cottage.current_stays().map(it => (it.details, it.code)) == [
      (leaving("Maya", "2027-03-10", "11:00"), maya.code),
      (leaving("Noor", "2027-03-10", "16:00"), noor.code),
    ]

    expect cottage.host.send(Server.stays.past(cottage.id, none)).stays.map(it => it.details)
      == [leaving("Olu", "2027-03-01", "16:00")]
    expect start_form(noor.code) == ["Drain"]
    go_to("03-13 10:59")
    expect anonymous().send(Server.checkout.page(maya.code)).phase is :open
    go_to("03-13 11:00")
    expect anonymous().send(Server.checkout.page(maya.code)).phase is :closed
  })
}

test "a new time zone moves no started guest's checkout, even if they're then renamed"
    with scenarios {
  play(() => {
    cottage = cottage_with(["Drain"])
    maya = cottage.add_stay(leaving("Maya"))
    _ = start_form(maya.code)
    cottage.set_time_zone("Asia/Tokyo")

    shown = copy cottage.current_stays()[0].details
    expect shown == leaving("Maya", "2027-03-01", "20:00")
    _ = cottage.host.send(Server.stays.update(cottage.id, maya.id, Edit.of(shown, StayDetails {
      ..shown,
      guest_name: "Maia",
    })))

    expect opening_of(maya) == in_2027("02-28 11:00")
  })
}

test "in a new time zone, an hour that comes twice, or never, takes the later moment"
    with scenarios {
  play(() => {
    cottage = cottage_with([])
    guests = [leaving("Maya", "2027-03-28", "02:30"), leaving("Noor", "2027-10-31", "02:30")]
    added = guests.map(it => cottage.add_stay(it))
    cottage.set_time_zone("Europe/Berlin")
    expect added.map(opening_of) == [in_2027("03-27 01:30"), in_2027("10-30 01:30")]
  })
}

test "the limits on entering a checkout don't refuse a new time zone" with scenarios {
  play(() => {
    cottage = cottage_with([])
    (oldest, furthest) = (leaving("Maya", "2027-02-26", "10:00"), leaving("Noor", "2030-03-01"))
    for details in [oldest, furthest] { _ = cottage.add_stay(details) }

    // It's still February 28 in Honolulu, and Maya's form closed hours ago in Tokyo.
    for name in ["Pacific/Honolulu", "Asia/Tokyo"] { cottage.set_time_zone(name) }
    expect cottage.current_stays().map(it => it.details) == [furthest]
    expect cottage.host.send(Server.stays.past(cottage.id, none)).stays.map(it => it.details)
      == [oldest]
  })
}

// This picks one of all the zones, and wraps around.
type AnyZone = u16

// A checkout, in hours from the first minute of the scene.
data Booking { hours: Int, wants_to_start: Bool } where -70 <= hours <= 100
type Bookings = List<Booking> where it.size <= 6
type Wait = Int where 0 <= it <= 100

test "between any two time zones, a stay keeps its hour if it's still to start, or else its moment" (
  first: AnyZone,
  second: AnyZone,
  bookings: Bookings,
  hours_later: Wait,
) with scenarios {
  set_time_limit(2m)
  names = tzdata.names()
  (from, to) = (names[Int(first) % names.size], names[Int(second) % names.size])
  clock_at_house = tzdata.load(from) else panic("it's listed")
  play(() => {
    ann = joined("ann")
    (cottage, neighbor) = (add_house(ann, time_zone: from), add_house(ann, time_zone: from))
    _ = cottage.add_thing("Drain")
    next_door = neighbor.add_stay(leaving("Olu"))
    for booking in bookings {
      wall = clock_at_house.to_local(in_2027("03-01 09:00") + 1h * booking.hours)
      added = cottage.add_stay(StayDetails { guest_name: "Maya", day: wall.date, time: wall.time })
      if booking.wants_to_start and added.phase is :open { _ = start_form(added.code) }
    }

    move_clock(1h * hours_later)
    before = (cottage.all_stays() + [next_door]).map(it => (it, opening_of(it)))
    cottage.set_time_zone(to)
    after = cottage.all_stays() + neighbor.all_stays()
    for (was, opening) in before {
      shown = after.first_where(it => it.id == was.id) else panic("it's still listed")
      expect (shown.code, shown.asked) == (was.code, was.asked)
      if was.id != next_door.id and was.asked.is_empty() and was.phase is not :closed {
        expect shown.details == was.details
      } else {
        expect opening_of(shown) == opening
      }
    }
  })
}

// ## Through the page

test "a host adds a guest, and copies a message with their link" with scenarios, test_tabs {
  play(() => {
    cottage = cottage_with([], time_zone: "Asia/Tokyo")
    tab = cottage.host.open_tab("/houses/{cottage.id}/guests")
    tab.click("Add a guest")
    tab.type("Guest's name", "Maya")
    tab.click("Make their link")
    tab.click("Copy message")

    message = tab.copied() else ""
    expect message.starts_with("Hi Maya")
    expect message.ends_with("/checkout/{cottage.current_stays()[0].code}")
    tab.click("Done")
    expect tab.texts(css(".stay small")) == ["Checkout Mar 2, 2027 at 11:00 AM"]
    expect tab.texts(css(".stay-heading > .badge")) == ["Ready to start"]
  })
}

test "a host moves a checkout, replaces the link and removes the guest" with scenarios, test_tabs {
  play(() => {
    cottage = cottage_with([])
    old_code = cottage.book("Maya")
    tab = cottage.host.open_tab("/houses/{cottage.id}/guests")
    tab.click("More for Maya")
    tab.click("Edit")
    tab.type("Checkout day", "2026-03-09")
    tab.click("Save")
    expect tab.is_visible("That's over 3 days ago, so their form would be closed already.")
    tab.type("Checkout day", "2027-03-09")
    tab.click("Save")
    expect tab.texts(css(".stay small")) == ["Checkout Mar 9, 2027 at 11:00 AM"]
    expect tab.texts(css(".stay-heading > .badge")) == ["Not open yet"]

    tab.click("More for Maya")
    tab.click("Replace link")
    tab.click("Replace it")
    new_code = copy cottage.current_stays()[0].code
    expect new_code != old_code and tab.has_text(css(".message"), new_code)
    tab.click("Done")

    tab.click("More for Maya")
    tab.click("Remove")
    tab.click("Remove them")
    expect tab.count(css(".stay")) == 0
  })
}

test "each guest's button shows their own link, and earlier guests have none"
    with scenarios, test_tabs {
  play(() => {
    cottage = cottage_with([])
    guests = [leaving("Maya"), leaving("Omar", "2027-03-20"), leaving("Noor", "2027-03-06")]
    codes = guests.map(details => cottage.add_stay(details).code)
    move_clock(24h * 5)
    tab = cottage.host.open_tab("/houses/{cottage.id}/guests")
    expect tab.texts(css(".current h3, .current .badge"))
      == ["Noor", "Ready to start", "Omar", "Not open yet"]
    expect tab.texts(css(".past h3, .past .badge")) == ["Maya", "Never started"]
    expect not tab.is_visible("Link for Maya")
    tab.click("Link for Omar")
    tab.click("Copy link")
    expect (tab.copied() else "").ends_with("/checkout/{codes[1]}")
  })
}

test "a host can end a link after its form has closed, since it still shows the guest's notes"
    with scenarios, test_tabs {
  play(() => {
    cottage = cottage_with(["Lamp"])
    code = cottage.next_guest("Maya")
    _ = start_form(code)
    reply(code, "Lamp", :faulty, "Call me on 555-0100")
    move_clock(24h * 5)
    expect anonymous().send(Server.checkout.page(code)).questions[0].note == "Call me on 555-0100"

    tab = cottage.host.open_tab("/houses/{cottage.id}/guests")
    tab.click("More for Maya")
    tab.click("End their link")
    tab.click("End it")
    expect tab.is_visible("Maya's link no longer works.")
    expect anonymous().send(Server.checkout.page(code)) fails e and e.kind is :not_found
    expect tab.texts(css(".asked q")) == ["Call me on 555-0100"]
  })
}

test "whatever stage a stay is at, the page can shut out its link, and no other"
    with scenarios, test_tabs {
  (phase, has_started) = (each(Phase.all), each(false, true))
  if phase is :upcoming and has_started { return }
  play(() => {
    cottage = cottage_with(["Lamp"])
    day = if phase is :upcoming { "2027-03-09" } else { "2027-03-01" }
    codes = ["Maya", "Noor"].map(name => cottage.book(name, day))
    if has_started { _ = start_form(codes[0]) }
    if phase is :closed { move_clock(24h * 5) }
    expect anonymous().send(Server.checkout.page(codes[0])).phase == phase

    tab = cottage.host.open_tab("/houses/{cottage.id}/guests")
    tab.click("More for Maya")
    tab.click(if phase is :closed { "End their link" } else { "Replace link" })
    tab.click(if phase is :closed { "End it" } else { "Replace it" })
    expect codes.map(code => anonymous().post_call(Server.checkout.page(code)).status())
      == [404, 200]
  })
}

// ## Addresses

test "only changing or clearing an address replaces the link" with scenarios {
  play(() => {
    cottage = cottage_with(["Lamp"])
    var code = cottage.next_guest("Maya")
    edits: List<(Str?, Bool)> = [
      (none, true),
      ("mya@example.com", true),
      ("MYA@Example.com", true),
      ("maya@example.com", false),
      (none, false),
    ]

    for (address, keeps_link) in edits {
      new_code = cottage.set_address("Maya", address)
      expect (new_code == code) == keeps_link
      expect anonymous().post_call(Server.checkout.page(code)).status()
        == if keeps_link { 200 } else { 404 }
      page = anonymous().post_call(Server.checkout.page(new_code))
      expect page.contains("Maya") and not page.contains("@")
      code = new_code
    }
  })
}

test "the server refuses a malformed address, whatever the page does" with scenarios {
  play(() => {
    cottage = cottage_with([])
    adding = Server.stays.add(cottage.id, leaving("Maya", address: "maya@example.com"))
    for typed in [
      "maya-at-example",
      "maya@",
      "a@example.com, b@example.com",
      `a@example.com\r\nBcc: b`,
    ] {
      var call = cottage.host.new_call(adding)
      call.body = call.body.replace("maya@example.com", typed)
      expect call.send().status() == 400
    }

    expect cottage.current_stays().is_empty()
  })
}

test "a host types an address, and is warned before changing it" with scenarios, test_tabs {
  play(() => {
    (cottage, field) = (cottage_with([]), "Email address (optional)")
    tab = cottage.host.open_tab("/houses/{cottage.id}/guests")
    tab.click("Add a guest")
    tab.type("Guest's name", "Maya")
    tab.type(field, "maya@example")
    tab.click("Make their link")
    expect tab.attribute(field, "aria-invalid") == "true" and tab.count(css(".stay")) == 0
    tab.type(field, "Maya@example.com")
    tab.click("Make their link")
    tab.click("Done")

    tab.click("More for Maya")
    tab.click("Edit")
    expect tab.value(field) == "maya@example.com"
    expect tab.has_text(css(".alert"), "Changing or clearing this address replaces their link")
    tab.type(field, "")
    tab.click("Save")
    expect cottage.stay("Maya").details.address is none

    tab.click("More for Maya")
    tab.click("Edit")
    expect tab.count(css(".alert")) == 0
  })
}
