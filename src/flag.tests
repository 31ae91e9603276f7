import calls { Seen }
import test_tabs { css, open_tab }
import server/scenarios { anonymous, becomes_true }
import ./checkout { Cottage, cottage_with, reply, start_form }
import ./cohosts { add_cohost }
import ./houses { add_house }
import ./main { go_to, in_2027, play, restart }
import ./overview
import ./repairs { repair }
import ./stays { add_stay }
import ./things { ListedThing, add_thing }
import ./scenes/accounts { joined }
import ./scenes/samples { leaving, on_day, thing_with }

pub fn set_flagged(cottage: Cottage, name: Str, is_flagged: Bool = true) {
  cottage.host.send(Server.things.set_flagged(cottage.id, cottage.thing(name).id, is_flagged))
}

pub fn flagged(cottage: Cottage) -> List<Text> {
  all_things = cottage.host.send(Server.things.list(cottage.id))
  all_things.filter(it => it.is_flagged).map(it => Text(it.details.name))
}

fn five_things() -> Cottage { cottage_with(["Drain", "Light", "Grill", "Tap", "Sauna"]) }

// Returns the code of a guest who checks out on this day of 2027.
fn guest(cottage: Cottage, name: Str, day: Str = "03-01", at: Str = "18:00") -> Text {
  add_stay(cottage.host, cottage.id, leaving(name, "2027-{day}", at)).code
}

fn set_paused(cottage: Cottage, name: Str, is_paused: Bool) {
  cottage.host.send(Server.things.set_paused(cottage.id, cottage.thing(name).id, is_paused))
}

fn delete(cottage: Cottage, name: Str) {
  shown = cottage.thing(name)
  cottage.host.send(Server.things.delete(cottage.id, shown.id, Seen.of(shown.details)))
}

fn preview(cottage: Cottage) -> List<Text> {
  up_next = cottage.host.send(Server.overview.summary(cottage.id)).up_next
  up_next.map(it => Text(it.thing.details.name))
}

// ## Setting it

test "a flag moves, and is only taken off the thing that has it" with scenarios {
  play(() => {
    cottage = five_things()
    expect flagged(cottage).is_empty()
    for name in ["Tap", "Sauna", "Sauna"] {
      set_flagged(cottage, name)
      expect flagged(cottage) == [name]
    }

    set_flagged(cottage, "Tap", is_flagged: false)
    expect flagged(cottage) == ["Sauna"]
    set_flagged(cottage, "Sauna", is_flagged: false)
    expect flagged(cottage).is_empty()
  })
}

test "pausing a thing takes its flag off, and it can't be flagged until it's resumed"
    with scenarios {
  play(() => {
    cottage = five_things()
    set_flagged(cottage, "Tap")
    set_paused(cottage, "Tap", true)
    expect flagged(cottage).is_empty()
    expect set_flagged(cottage, "Tap") fails e and e.message.contains("is paused")
    set_paused(cottage, "Tap", false)
    expect flagged(cottage).is_empty()
    set_flagged(cottage, "Tap")
    expect flagged(cottage) == ["Tap"]
  })
}

test "a flag stays while other things are paused, refused or deleted" with scenarios {
  play(() => {
    cottage = five_things()
    set_flagged(cottage, "Tap")
    set_paused(cottage, "Tap", false)
    set_paused(cottage, "Grill", true)
    expect set_flagged(cottage, "Grill") fails e and e.message.contains("is paused")
    delete(cottage, "Sauna")
    expect flagged(cottage) == ["Tap"]
    delete(cottage, "Tap")
    expect flagged(cottage).is_empty()
  })
}

test "a thing with an open fault can't be flagged, even after its repair" with scenarios {
  play(() => {
    cottage = five_things()
    maya = guest(cottage, "Maya")
    _ = start_form(maya)
    reply(maya, "Drain", :faulty)
    set_flagged(cottage, "Tap")
    expect set_flagged(cottage, "Drain") fails e and e.message.contains("needs a repair")
    repair(cottage, "Drain")
    expect set_flagged(cottage, "Drain") fails e and e.message.contains("fault is still open")
    expect flagged(cottage) == ["Tap"]
  })
}

test "any host sets a house's flag, and a stranger can't tell that the house exists"
    with scenarios {
  play(() => {
    cottage = five_things()
    (rui, _) = add_cohost(cottage, "rui")
    set_flagged(Cottage { host: rui, id: cottage.id }, "Sauna")

    bo = joined("bo")
    hut = Cottage { host: bo, id: add_house(bo, "The Hut") }
    _ = add_thing(bo, hut.id, "Bell")
    set_flagged(hut, "Bell")
    for (name, is_flagged) in [("Tap", true), ("Sauna", false)] {
      id = copy cottage.thing(name).id
      real = bo.post_call(Server.things.set_flagged(cottage.id, id, is_flagged))
      made_up = bo.post_call(Server.things.set_flagged("no-such-house", id, is_flagged))
      expect real.status() == 404 and made_up.status() == 404 and real.body == made_up.body
      expect bo.send(Server.things.set_flagged(hut.id, id, is_flagged)) fails e
        and e.kind is :not_found
      expect anonymous().post_call(Server.things.set_flagged(cottage.id, id, is_flagged)).status()
        == 401
    }

    expect flagged(cottage) == ["Sauna"]
    set_flagged(cottage, "Sauna", is_flagged: false)
    expect flagged(cottage).is_empty() and flagged(hut) == ["Bell"]
  })
}

// ## What guests are asked

test "a thing that was just confirmed is asked first once it's flagged, and keeps its date"
    with scenarios {
  play(() => {
    cottage = five_things()
    maya = guest(cottage, "Maya")
    expect start_form(maya) == ["Drain", "Light", "Grill"]
    for name in ["Drain", "Light", "Grill"] { reply(maya, name, :fine) }
    go_to("03-01 10:00")
    (light, before) =
      (cottage.thing("Light"), cottage.host.send(Server.overview.summary(cottage.id)))
    set_flagged(cottage, "Light")
    expect light.standing is :confirmed
    expect cottage.thing("Light") == ListedThing { ..light, is_flagged: true }
    after = cottage.host.send(Server.overview.summary(cottage.id))
    expect (after.tally, after.checkouts_a_month) == (before.tally, before.checkouts_a_month)
    expect start_form(guest(cottage, "Noor")) == ["Light", "Tap", "Sauna"]
  })
}

test "guests and the preview follow the flag as it moves, and through a restart" with scenarios {
  play(() => {
    cottage = five_things()
    for name in ["Tap", "Sauna"] { set_flagged(cottage, name) }
    restart()
    expect flagged(cottage) == ["Sauna"]
    maya = guest(cottage, "Maya")
    expect start_form(maya) == ["Sauna", "Drain", "Light"]
    set_flagged(cottage, "Light")
    expect start_form(guest(cottage, "Noor")) == ["Light", "Drain", "Grill"]
    set_flagged(cottage, "Light", is_flagged: false)
    expect preview(cottage) == ["Drain", "Light", "Grill"]
    expect start_form(maya) == ["Sauna", "Drain", "Light"]
  })
}

test "a flagged thing rests as any other does, and is still asked first" with scenarios {
  play(() => {
    cottage = five_things()
    set_flagged(cottage, "Sauna")
    for name in ["Ada", "Bea", "Cy"] {
      code = guest(cottage, name)
      expect start_form(code) == ["Sauna", "Drain", "Light"]
      reply(code, "Sauna", :unused)
    }

    expect cottage.thing("Sauna").rests_until.map(day => "{day}") == "2027-03-31"
    expect flagged(cottage) == ["Sauna"]
    expect start_form(guest(cottage, "Dee")) == ["Sauna", "Drain", "Light"]
  })
}

test "repairs go ahead of a flagged thing, which keeps its flag if they fill the form"
    with scenarios {
  play(() => {
    cottage = five_things()
    maya = guest(cottage, "Maya")
    for name in start_form(maya) { reply(maya, name, :faulty) }
    set_flagged(cottage, "Sauna")
    repair(cottage, "Grill")
    expect preview(cottage) == ["Grill", "Sauna", "Tap"]
    expect start_form(guest(cottage, "Noor")) == ["Grill", "Sauna", "Tap"]

    for name in ["Drain", "Light"] { repair(cottage, name) }
    olu = guest(cottage, "Olu")
    expect start_form(olu) == ["Grill", "Drain", "Light"]
    reply(olu, "Drain", :fine)
    expect start_form(guest(cottage, "Pia")) == ["Grill", "Light", "Sauna"]
  })
}

// ## How an answer takes it off

test "a flag comes off for a fault, or a new date that's later than it" {
  flag = Flag { thing_id: "drain", at: on_day(10) }
  expect flag.comes_off(thing_with(), thing_with(condition: :faulty("stay")))
  expect flag.comes_off(thing_with(), Thing { ..thing_with(), confirmed_at: on_day(10) + 1ms })
  expect not flag.comes_off(thing_with(), each(thing_with(), thing_with(confirmed: 10)))

  // The server's clock may have been put back since the thing was confirmed.
  expect not flag.comes_off(thing_with(confirmed: 11), thing_with(confirmed: 11))
}

test "a flag stays when a guest starts, and comes off when they find the thing fine"
    with scenarios {
  play(() => {
    cottage = five_things()
    set_flagged(cottage, "Sauna")
    expect preview(cottage) == ["Sauna", "Drain", "Light"]
    maya = guest(cottage, "Maya")
    expect start_form(maya) == ["Sauna", "Drain", "Light"]
    expect flagged(cottage) == ["Sauna"]
    go_to("03-01 10:00")
    reply(maya, "Sauna", :fine)
    expect flagged(cottage).is_empty()
    expect start_form(guest(cottage, "Noor")) == ["Drain", "Light", "Grill"]
  })
}

test "a guest who left before the flag confirms the thing, and leaves it flagged" with scenarios {
  play(() => {
    cottage = five_things()
    set_flagged(cottage, "Sauna")
    olu = guest(cottage, "Olu", day: "02-28", at: "11:00")
    go_to("03-01 10:00")
    expect start_form(olu) == ["Sauna", "Drain", "Light"]
    reply(olu, "Sauna", :fine)
    expect cottage.thing("Sauna").confirmed_at == in_2027("02-28 11:00")
    expect flagged(cottage) == ["Sauna"]
    expect start_form(guest(cottage, "Maya")) == ["Sauna", "Drain", "Light"]
  })
}

test "a flag comes off a thing that becomes faulty, and can't be put back" with scenarios {
  play(() => {
    cottage = five_things()
    set_flagged(cottage, "Sauna")
    maya = guest(cottage, "Maya")
    expect start_form(maya) == ["Sauna", "Drain", "Light"]
    reply(maya, "Sauna", :faulty)
    expect flagged(cottage).is_empty()
    expect start_form(guest(cottage, "Noor")) == ["Drain", "Light", "Grill"]
    set_flagged(cottage, "Tap")
    expect set_flagged(cottage, "Sauna") fails e and e.message.contains("needs a repair")
    expect flagged(cottage) == ["Tap"]
  })
}

test "flagging a thing again keeps the flag's time, and moving the flag back doesn't"
    with scenarios {
  play(() => {
    cottage = five_things()
    (maya, noor) = (guest(cottage, "Maya", at: "10:00"), guest(cottage, "Noor", at: "12:00"))
    for code in [copy maya, copy noor] { _ = start_form(code) }
    set_flagged(cottage, "Drain")
    go_to("03-01 11:00")
    set_flagged(cottage, "Drain")
    reply(maya, "Drain", :fine)
    expect flagged(cottage).is_empty()

    set_flagged(cottage, "Drain")
    go_to("03-01 13:00")
    for name in ["Tap", "Drain"] { set_flagged(cottage, name) }
    reply(noor, "Drain", :fine)
    expect flagged(cottage) == ["Drain"]
  })
}

test "a flag outlasts answers about other things, and a report that's out of date" with scenarios {
  play(() => {
    cottage = five_things()
    (olu, maya) = (guest(cottage, "Olu", day: "02-28"), guest(cottage, "Maya"))
    for code in [copy olu, copy maya] { _ = start_form(code) }
    reply(maya, "Drain", :faulty)
    repair(cottage, "Drain")
    noor = guest(cottage, "Noor")
    _ = start_form(noor)
    reply(noor, "Drain", :fine)

    set_flagged(cottage, "Drain")
    go_to("03-01 10:00")
    reply(maya, "Light", :fine)
    reply(maya, "Grill", :faulty)
    reply(olu, "Drain", :faulty)
    expect flagged(cottage) == ["Drain"] and cottage.thing("Drain").standing is :confirmed
  })
}

// ## What each person sees

test "a co-host flags a thing, and the owner sees the flag and takes it off"
    with scenarios, test_tabs {
  play(() => {
    cottage = five_things()
    (rui, _) = add_cohost(cottage, "rui")
    desk = cottage.host.open_tab("/houses/{cottage.id}")
    phone = rui.open_tab("/houses/{cottage.id}/things/{cottage.thing("Sauna").id}")
    phone.click("Ask next")
    expect phone.texts(css(".thing-heading .badge")) == ["Unchecked", "Flagged"]
    expect phone.has_text(css(".alert"), "asked about this first, after any repairs")

    expect becomes_true(5s, () => desk.count(css("tbody .flagged")) == 1)
    expect desk.texts(css("tbody a, tbody .flagged"))
      == ["Drain", "Light", "Grill", "Tap", "Sauna", "Flagged"]
    expect desk.texts(css(".up-next li a, .up-next li small"))
      == ["Sauna", "Flagged to ask next", "Drain", "Never confirmed", "Light", "Never confirmed"]
    expect desk.texts(css(".health dd")) == ["0", "5", "0", "0"]

    desk.click(css("tbody a", text: "Sauna"))
    desk.click("Take the flag off")
    expect desk.count(css(".flagged, .alert")) == 0
    expect becomes_true(5s, () => phone.is_visible("Ask next"))
    desk.click("Overview")
    expect desk.count(css(".flagged")) == 0
    expect desk.texts(css(".up-next li a")) == ["Drain", "Light", "Grill"]
  })
}

test "a thing's screen says why it can't be flagged" with scenarios, test_tabs {
  play(() => {
    cottage = five_things()
    maya = guest(cottage, "Maya")
    _ = start_form(maya)
    reply(maya, "Drain", :faulty)
    set_paused(cottage, "Tap", true)
    for (name, reason) in [
      ("Drain", "This can't be flagged while it needs a repair."),
      ("Tap", "This is paused. Resume it to flag it."),
    ] {
      tab = cottage.host.open_tab("/houses/{cottage.id}/things/{cottage.thing(name).id}")
      tab.click("Ask next")
      expect tab.is_visible(reason) and tab.count(css(".flagged")) == 0
    }
  })
}

test "a guest's page is the same whether or not their question is flagged"
    with scenarios, test_tabs {
  play(() => {
    cottage = five_things()
    set_flagged(cottage, "Sauna")
    maya = guest(cottage, "Maya")
    phone = open_tab("/checkout/{maya}")
    phone.click("Show my questions")
    expect phone.texts(css(".question h2")) == ["Sauna", "Drain", "Light"]
    expect not phone.screen().lower_ascii().contains("flag")

    while_flagged = anonymous().post_call(Server.checkout.page(maya)).body
    set_flagged(cottage, "Sauna", is_flagged: false)
    expect anonymous().post_call(Server.checkout.page(maya)).body == while_flagged
  })
}
