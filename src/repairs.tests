import calls { Edit }
import test_tabs { css, open_tab }
import server/scenarios { becomes_true, checkpoint, last_as_reply, move_clock, wait }
import ../share/thing_details { ThingDetails }
import ./history
import ./main { go_to, in_2027, play }
import ./stays
import ./things
import ./scenes/accounts { joined }
import ./scenes/cottage { Cottage, cottage_with }
import ./scenes/guest { reply, start_form }
import ./scenes/samples { four_things, leaving }

// Maya has just reported the lamp, and checks out in two hours.
fn cottage_with_broken_lamp() -> Cottage {
  cottage = cottage_with(["Drain", "Fridge", "Lamp", "Sauna", "Oven"])
  maya = cottage.next_guest("Maya")
  _ = start_form(maya)
  reply(maya, "Lamp", :faulty, "It flickers")
  cottage
}

test "a host records a repair, and the next guest is asked first and clears it"
    with scenarios, test_tabs {
  play(() => {
    cottage = cottage_with_broken_lamp()
    move_clock(48h)
    tab = cottage.host.open_tab("/houses/{cottage.id}")
    expect tab.texts(css(".fault h3, .fault q")) == ["Lamp", "It flickers"]
    tab.click("Record a repair of Lamp")
    tab.type("What was done (optional)", "New bulb")
    tab.click("Mark as repaired")
    expect tab.count(css(".fault")) == 0 and cottage.thing("Lamp").standing is :repaired
    tab.visit("/houses/{cottage.id}/things/{cottage.thing("Lamp").id}")
    expect tab.has_text(css(".alert"), "The fault clears when a later guest finds this fine.")

    noor = cottage.next_guest("Noor")
    expect start_form(noor) == ["Lamp", "Drain", "Fridge"]
    reply(noor, "Lamp", :fine)
    expect cottage.thing("Lamp").standing is :confirmed
    expect start_form(cottage.next_guest("Omar")) == ["Drain", "Fridge", "Sauna"]
  })
}

test "a repair stays first until it's tried, and is undone if it's still faulty" with scenarios {
  play(() => {
    cottage = cottage_with_broken_lamp()
    cottage.repair("Lamp")
    noor = cottage.next_guest("Noor")
    _ = start_form(noor)
    reply(noor, "Lamp", :unused)

    omar = cottage.next_guest("Omar")
    expect start_form(omar)[0] == "Lamp"
    reply(omar, "Lamp", :faulty, "Still flickers")
    expect cottage.fault("Lamp").reports[0].guest_name == "Omar"
    expect cottage.fault("Lamp").reports[0].note == "Still flickers"
  })
}

test "fine doesn't clear a fault with no repair, or from a guest who came before it"
    with scenarios {
  play(() => {
    cottage = cottage_with(["Lamp"])
    guests = ["Maya", "Noor", "Omar", "Pia"].map(name => cottage.next_guest(name))
    for code in guests[..3] { _ = start_form(code) }
    reply(guests[0], "Lamp", :faulty)
    reply(guests[1], "Lamp", :fine)
    expect cottage.thing("Lamp").standing is :faulty

    // Omar already had his questions.
    cottage.repair("Lamp")
    reply(guests[2], "Lamp", :fine)
    expect cottage.thing("Lamp").standing is :repaired
    expect cottage.thing("Lamp").confirmed_at is none

    _ = start_form(guests[3])
    reply(guests[3], "Lamp", :fine)
    expect cottage.thing("Lamp").standing is :confirmed
  })
}

test "a guest who left before a repair isn't given it first, and can't clear it" with scenarios {
  play(() => {
    cottage = cottage_with(["Lamp", "Drain"])
    (maya, noor) = (cottage.next_guest("Maya"), cottage.next_guest("Noor"))
    _ = start_form(maya)
    reply(maya, "Lamp", :faulty)
    move_clock(5h)
    cottage.repair("Lamp")
    expect start_form(noor) == ["Drain", "Lamp"]
    reply(noor, "Lamp", :fine)
    expect cottage.thing("Lamp").standing is :repaired
  })
}

test "a repair is refused for a stranger, for an old report and a second time" with scenarios {
  play(() => {
    cottage = cottage_with_broken_lamp()
    recording = Server.repairs.record(cottage.id, Seen.of(cottage.fault("Lamp").summary()), "")
    expect joined("bo").send(recording) fails e and e.kind is :not_found
    cottage.host.send(recording)
    expect cottage.host.send(recording) fails e and e.message.contains("isn't waiting for a repair")

    noor = cottage.next_guest("Noor")
    _ = start_form(noor)
    reply(noor, "Lamp", :faulty, "It flickers")
    expect cottage.host.send(recording) fails e and e.message.contains("read it again")
    expect cottage.thing("Lamp").standing is :faulty
  })
}

test "pausing, resuming or deleting a thing doesn't clear its fault" with scenarios {
  play(() => {
    cottage = cottage_with_broken_lamp()
    for is_paused in [true, false] {
      cottage.set_paused(["Lamp"], is_paused)
      expect cottage.thing("Lamp").standing is :faulty
    }

    expect cottage.delete_thing("Lamp") fails e and e.kind is :invalid
  })
}

test "a thing that was paused while it was broken goes to the next guest once it's repaired"
    with scenarios, test_tabs {
  play(() => {
    cottage = cottage_with_broken_lamp()
    tab = cottage.host.open_tab("/houses/{cottage.id}/things/{cottage.thing("Lamp").id}")
    tab.click("Pause")
    tab.click("Record a repair of Lamp")
    promise = tab.texts(css("dialog hgroup p")).join(" ")
    expect promise.contains("The next guest is asked about it first.")
    tab.click("Mark as repaired")
    expect start_form(cottage.next_guest("Noor")) == ["Lamp", "Drain", "Fridge"]
    expect promise.contains("It will no longer be paused.")
  })
}

test "a fault shows every report since its last repair, the newest first"
    with scenarios, test_tabs {
  play(() => {
    cottage = cottage_with(four_things)
    guests = [leaving("Ola"), leaving("Pia"), leaving("Rui"), leaving("Sam", at: "18:00")]
    codes = guests.map(guest => cottage.add_stay(guest).code)
    for code in codes { expect start_form(code) == ["Drain", "Light", "Grill"] }
    go_to("03-01 09:10")
    reply(codes[0], "Grill", :faulty, "Smells of gas")
    go_to("03-01 09:20")
    reply(codes[1], "Grill", :faulty)

    go_to("03-01 09:30")
    wait(5s)
    tab = cottage.host.open_tab("/houses/{cottage.id}")
    if each(false, true) { tab.click(css(".fault h3 a")) }
    both: List<Text> = [
      "Reported by Pia, 10 minutes ago",
      "Smells of gas",
      "Reported by Ola, 20 minutes ago",
    ]
    expect tab.texts(css(".fault h3")) == ["Grill"]
    expect tab.texts(css(".fault q, .fault small")) == both
    tab.click("Record a repair of Grill")
    expect tab.texts(css("dialog q, dialog small")) == both
    go_to("03-01 12:00")
    tab.click("Mark as repaired")

    go_to("03-01 13:00")
    reply(codes[2], "Grill", :faulty)
    go_to("03-01 14:00")
    reply(codes[3], "Grill", :faulty, "Won't light")
    tab.reload()
    expect tab.texts(css(".fault q, .fault small")) is ["Won't light", by_whom]
      and by_whom.starts_with("Reported by Sam")
  })
}

test "a report that comes while the dialog is open is shown, and stops the first press"
    with scenarios, test_tabs {
  play(() => {
    cottage = cottage_with(four_things)
    [ola, pia, rui] =
      ["Ola", "Pia", "Rui"].map(name => cottage.book(name)) else panic("there are three")
    for code in [copy ola, copy pia, copy rui] { _ = start_form(code) }
    reply(ola, "Grill", :faulty, "Smells of gas")
    reply(pia, "Grill", :faulty)
    tab = cottage.host.open_tab("/houses/{cottage.id}")
    tab.click("Record a repair of Grill")
    tab.type("What was done (optional)", "New hose")

    reply(rui, "Grill", :faulty, "Won't light")
    wait(5s)
    expect tab.texts(css("dialog q, dialog small")).map(it => Text(it.cut(',').0))
      == ["Won't light", "Reported by Rui", "Reported by Pia", "Smells of gas", "Reported by Ola"]
    tab.click("Mark as repaired")
    expect cottage.thing("Grill").standing is :faulty and tab.count(css("dialog [role=alert]")) == 1

    tab.click("Mark as repaired")
    grill = cottage.thing("Grill")
    latest = copy cottage.host.send(Server.history.of_thing(cottage.id, grill.id)).events[0]
    expect grill.standing is :repaired and latest.deed is :repaired and latest.note == "New hose"
  })
}

test "a repair is refused if the thing or its latest report has been edited, but not an older one"
    with scenarios {
  edited = each("pause", "Lamp", "Noor", "Maya")
  play(() => {
    cottage = cottage_with(["Lamp"])
    codes = ["Maya", "Noor"].map(name => cottage.book(name))
    for code in codes { _ = start_form(code) }
    for code in codes { reply(code, "Lamp", :faulty) }
    recording = Server.repairs.record(cottage.id, Seen.of(cottage.fault("Lamp").summary()), "")
    if edited == "pause" {
      cottage.set_paused(["Lamp"], true)
    } else if edited == "Lamp" {
      lamp = cottage.thing("Lamp")
      change = Edit.of(lamp.details, ThingDetails { ..lamp.details, name: "Porch light" })
      _ = cottage.host.send(Server.things.update(cottage.id, lamp.id, change))
    } else {
      guest = cottage.stay(edited)
      _ = cottage.host.send(
        Server.stays.update(cottage.id, guest.id, Edit.of(guest.details, leaving("Zoe")))
      )
    }

    expect cottage.host.post_call(recording).contains("read it again") == (edited != "Maya")
    expect cottage.faults().is_empty() == (edited == "Maya")
  })
}

test "the report that marked a thing comes first, even if the server's clock was put back"
    with scenarios {
  play(() => {
    cottage = cottage_with(["Lamp"])
    codes = ["Maya", "Noor", "Olu"].map(name => cottage.book(name))
    for code in codes { _ = start_form(code) }
    reply(codes[0], "Lamp", :faulty)
    go_to("03-01 10:00")
    cottage.repair("Lamp")
    go_to("03-01 10:30")
    reply(codes[1], "Lamp", :faulty)
    go_to(each("03-01 10:15", "03-01 09:30"))
    reply(codes[2], "Lamp", :faulty)
    expect cottage.fault("Lamp").reports.map(it => it.guest_name) == ["Olu", "Noor"]
  })
}

// ## Reports that are out of date

// Ben has reported the drain, and it was repaired on March 2 at 12:00. This also returns the code
// of Ada, who has the same questions and hasn't answered.
fn cottage_with_mended_drain(
  ada_day: Str = "2027-03-01",
  ada_at: Str = "10:00",
) -> (Cottage, Text) {
  cottage = cottage_with(["Drain", "Light", "Grill", "Tap", "Door"])
  ada = cottage.book("Ada", ada_day, ada_at)
  ben = cottage.book("Ben", "2027-03-02", "08:00")
  go_to("03-01 18:00")
  for code in [copy ada, copy ben] { expect start_form(code) == ["Drain", "Light", "Grill"] }
  go_to("03-02 07:00")
  reply(ben, "Drain", :faulty)
  wait(20s)  // for Ben's mail
  go_to("03-02 12:00")
  cottage.repair("Drain")
  (cottage, ada)
}

test "a report from a guest who had left doesn't undo a repair, and the hosts are told so"
    with scenarios, test_tabs {
  play(() => {
    (cottage, ada) = cottage_with_mended_drain()
    go_to("03-02 13:00")
    since = checkpoint()
    reply(ada, "Drain", :faulty, "It was slow")
    drain = cottage.thing("Drain")
    expect drain.standing is :repaired

    expect becomes_true(20s, () => since.outgoing_calls("MAIL").size == 1)
    mail = last_as_reply(since.outgoing_calls("MAIL ann@example.com"))
    expect mail.contains("It was slow") and mail.contains("had left before the repair")
    expect mail.contains("/things/{drain.id}") and not mail.contains("record")

    tab = cottage.host.open_tab("/houses/{cottage.id}/things/{drain.id}")
    expect tab.count(css(".fault")) == 0
    expect tab.texts(css(".timeline p")) == [
      "Ada found it faulty, but had left before the repair",
      "ann recorded a repair",
      "Ben found it faulty",
    ]

    go_to("03-02 14:00")
    expect start_form(cottage.book("Cleo", "2027-03-03")) == ["Drain", "Light", "Grill"]
  })
}

test "nor does it bring back a fault that has cleared, and its guest isn't told of the repair"
    with scenarios, test_tabs {
  play(() => {
    (cottage, ada) = cottage_with_mended_drain()
    cleo = cottage.book("Cleo", "2027-03-03")
    go_to("03-02 14:00")
    _ = start_form(cleo)
    reply(cleo, "Drain", :fine)
    confirmed = cottage.thing("Drain")
    expect confirmed.standing is :confirmed
    expect confirmed.confirmed_at is some(at)
      and in_2027("03-02 14:00") <= at < in_2027("03-02 14:01")

    go_to("03-02 15:00")
    reply(ada, "Drain", :faulty, "It was slow")
    expect cottage.thing("Drain") == confirmed
    phone = open_tab("/checkout/{ada}")
    expect phone.texts(css(".verdict, .question .note")) == ["Faulty", "“It was slow”"]
    expect not phone.screen().contains("repair")
  })
}

test "a guest who checks out after a repair still undoes it, though they started before"
    with scenarios, test_tabs {
  play(() => {
    (cottage, ada) = cottage_with_mended_drain(ada_day: "2027-03-02", ada_at: "12:30")
    go_to("03-02 13:00")
    since = checkpoint()
    reply(ada, "Drain", :faulty)
    expect cottage.fault("Drain").reports[0].guest_name == "Ada"

    expect becomes_true(20s, () => since.outgoing_calls("MAIL").size == 1)
    mail = last_as_reply(since.outgoing_calls("MAIL ann@example.com"))
    expect mail.contains("record the repair") and not mail.contains("had left")
    tab = cottage.host.open_tab("/houses/{cottage.id}/things/{cottage.thing("Drain").id}")
    expect tab.texts(css(".timeline p"))[0] == "Ada found it faulty"

    go_to("03-02 14:00")
    expect start_form(cottage.book("Cleo", "2027-03-03")) == ["Light", "Grill", "Tap"]
  })
}

test "a repaired thing's notice has room above the card below it" with scenarios, test_tabs {
  play(() => {
    cottage = cottage_with_broken_lamp()
    cottage.repair("Lamp")
    tab = cottage.host.open_tab("/houses/{cottage.id}/things/{cottage.thing("Lamp").id}")
    (notice, card) = (tab.bounding_box(css(".alert")), tab.bounding_box(css(".facts")))
    expect card.y - (notice.y + notice.height) >= 15.0
  })
}
