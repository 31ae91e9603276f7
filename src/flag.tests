import test_tabs { css, open_tab }
import server/scenarios { anonymous, becomes_true }
import ./checkout
import ./main { go_to, in_2027, play, restart }
import ./overview
import ./things { ListedThing }
import ./scenes/accounts { joined }
import ./scenes/cottage { Cottage, add_house, cottage_with }
import ./scenes/guest { reply, start_form }
import ./scenes/samples { on_day, thing_with }

fn five_things() -> Cottage { cottage_with(["Drain", "Light", "Grill", "Tap", "Sauna"]) }

// ## Setting it

test "a flag moves, and is only taken off the thing that has it" with scenarios {
  play(() => {
    cottage = five_things()
    expect cottage.flagged().is_empty()
    for name in ["Tap", "Sauna", "Sauna"] {
      cottage.set_flagged(name)
      expect cottage.flagged() == [name]
    }

    cottage.set_flagged("Tap", is_flagged: false)
    expect cottage.flagged() == ["Sauna"]
    cottage.set_flagged("Sauna", is_flagged: false)
    expect cottage.flagged().is_empty()
  })
}

test "pausing a thing takes its flag off, and it can't be flagged until it's resumed"
    with scenarios {
  play(() => {
    cottage = five_things()
    cottage.set_flagged("Tap")
    cottage.set_paused(["Tap"], true)
    expect cottage.flagged().is_empty()
    expect cottage.set_flagged("Tap") fails e and e.message.contains("is paused")
    cottage.set_paused(["Tap"], false)
    expect cottage.flagged().is_empty()
    cottage.set_flagged("Tap")
    expect cottage.flagged() == ["Tap"]
  })
}

test "a flag stays while other things are paused, refused or deleted" with scenarios {
  play(() => {
    cottage = five_things()
    cottage.set_flagged("Tap")
    cottage.set_paused(["Tap"], false)
    cottage.set_paused(["Grill"], true)
    expect cottage.set_flagged("Grill") fails e and e.message.contains("is paused")
    cottage.delete_thing("Sauna")
    expect cottage.flagged() == ["Tap"]
    cottage.delete_thing("Tap")
    expect cottage.flagged().is_empty()
  })
}

test "a thing with an open fault can't be flagged, even after its repair" with scenarios {
  play(() => {
    cottage = five_things()
    maya = cottage.book("Maya", at: "18:00")
    _ = start_form(maya)
    reply(maya, "Drain", :faulty)
    cottage.set_flagged("Tap")
    expect cottage.set_flagged("Drain") fails e and e.message.contains("needs a repair")
    cottage.repair("Drain")
    expect cottage.set_flagged("Drain") fails e and e.message.contains("fault is still open")
    expect cottage.flagged() == ["Tap"]
  })
}

test "any host sets a house's flag, and a stranger can't tell that the house exists"
    with scenarios {
  play(() => {
    cottage = five_things()
    (rui, _) = cottage.add_cohost("rui")
    cottage.as_host(rui).set_flagged("Sauna")

    bo = joined("bo")
    hut = add_house(bo, "The Hut")
    _ = hut.add_thing("Bell")
    hut.set_flagged("Bell")
    for (name, is_flagged) in [("Tap", true), ("Sauna", false)] {
      id = copy cottage.thing(name).id
      real = bo.post_call(Server.things.set_flagged(cottage.id, id, is_flagged))
      made_up = bo.post_call(Server.things.set_flagged("no-such-house", id, is_flagged))
      expect real.status() == 404 and made_up.status() == 404 and real.body == made_up.body
      expect bo.send(Server.things.set_flagged(hut.id, id, is_flagged)) fails e
        and e.kind is :not_found
      expect anonymous().post_call(Server.things.set_flagged(cottage.id, id, is_flagged)).status()
        == 401
    }

    expect cottage.flagged() == ["Sauna"]
    cottage.set_flagged("Sauna", is_flagged: false)
    expect cottage.flagged().is_empty() and hut.flagged() == ["Bell"]
  })
}

// ## What guests are asked

test "a thing that was just confirmed is asked first once it's flagged, and keeps its date"
    with scenarios {
  play(() => {
    cottage = five_things()
    maya = cottage.book("Maya", at: "18:00")
    expect start_form(maya) == ["Drain", "Light", "Grill"]
    for name in ["Drain", "Light", "Grill"] { reply(maya, name, :fine) }
    go_to("03-01 10:00")
    (light, before) =
      (cottage.thing("Light"), cottage.host.send(Server.overview.summary(cottage.id)))
    cottage.set_flagged("Light")
    expect light.standing is :confirmed
    expect cottage.thing("Light") == ListedThing { ..light, is_flagged: true }
    after = cottage.host.send(Server.overview.summary(cottage.id))
    expect (after.tally, after.checkouts_a_month) == (before.tally, before.checkouts_a_month)
    expect start_form(cottage.book("Noor", at: "18:00")) == ["Light", "Tap", "Sauna"]
  })
}

test "guests and the preview follow the flag as it moves, and through a restart" with scenarios {
  play(() => {
    cottage = five_things()
    for name in ["Tap", "Sauna"] { cottage.set_flagged(name) }
    restart()
    expect cottage.flagged() == ["Sauna"]
    maya = cottage.book("Maya", at: "18:00")
    expect start_form(maya) == ["Sauna", "Drain", "Light"]
    cottage.set_flagged("Light")
    expect start_form(cottage.book("Noor", at: "18:00")) == ["Light", "Drain", "Grill"]
    cottage.set_flagged("Light", is_flagged: false)
    expect cottage.preview() == ["Drain", "Light", "Grill"]
    expect start_form(maya) == ["Sauna", "Drain", "Light"]
  })
}

test "a flagged thing rests as any other does, and is still asked first" with scenarios {
  play(() => {
    cottage = five_things()
    cottage.set_flagged("Sauna")
    for name in ["Ada", "Bea", "Cy"] {
      code = cottage.book(name, at: "18:00")
      expect start_form(code) == ["Sauna", "Drain", "Light"]
      reply(code, "Sauna", :unused)
    }

    expect cottage.thing("Sauna").rests_until.map(day => "{day}") == "2027-03-31"
    expect cottage.flagged() == ["Sauna"]
    expect start_form(cottage.book("Dee", at: "18:00")) == ["Sauna", "Drain", "Light"]
  })
}

test "repairs go ahead of a flagged thing, which keeps its flag if they fill the form"
    with scenarios {
  play(() => {
    cottage = five_things()
    maya = cottage.book("Maya", at: "18:00")
    for name in start_form(maya) { reply(maya, name, :faulty) }
    cottage.set_flagged("Sauna")
    cottage.repair("Grill")
    expect cottage.preview() == ["Grill", "Sauna", "Tap"]
    expect start_form(cottage.book("Noor", at: "18:00")) == ["Grill", "Sauna", "Tap"]

    for name in ["Drain", "Light"] { cottage.repair(name) }
    olu = cottage.book("Olu", at: "18:00")
    expect start_form(olu) == ["Grill", "Drain", "Light"]
    reply(olu, "Drain", :fine)
    expect start_form(cottage.book("Pia", at: "18:00")) == ["Grill", "Light", "Sauna"]
  })
}

// ## How an answer takes it off

test "a flag comes off for a fault, or a new date that's later than it" {
  flag = Flag { thing_id: "drain", at: on_day(10) }
  expect flag.comes_off(thing_with(), thing_with(condition: :faulty("stay")))
  expect flag.comes_off(thing_with(), Thing { ..thing_with(), confirmed_at: on_day(10) + 1ms })
  expect not flag.comes_off(thing_with(), each(thing_with(), thing_with(confirmed: 10)))

  // The server's clock may have been put back since the thing was confirmed.
  expect not flag.comes_off(thing_with(confirmed: 11), thing_with(confirmed: 11))
}

test "a flag stays when a guest starts, and comes off when they find the thing fine"
    with scenarios {
  play(() => {
    cottage = five_things()
    cottage.set_flagged("Sauna")
    expect cottage.preview() == ["Sauna", "Drain", "Light"]
    maya = cottage.book("Maya", at: "18:00")
    expect start_form(maya) == ["Sauna", "Drain", "Light"]
    expect cottage.flagged() == ["Sauna"]
    go_to("03-01 10:00")
    reply(maya, "Sauna", :fine)
    expect cottage.flagged().is_empty()
    expect start_form(cottage.book("Noor", at: "18:00")) == ["Drain", "Light", "Grill"]
  })
}

test "a guest who left before the flag confirms the thing, and leaves it flagged" with scenarios {
  play(() => {
    cottage = five_things()
    cottage.set_flagged("Sauna")
    olu = cottage.book("Olu", "2027-02-28")
    go_to("03-01 10:00")
    expect start_form(olu) == ["Sauna", "Drain", "Light"]
    reply(olu, "Sauna", :fine)
    expect cottage.thing("Sauna").confirmed_at == in_2027("02-28 11:00")
    expect cottage.flagged() == ["Sauna"]
    expect start_form(cottage.book("Maya", at: "18:00")) == ["Sauna", "Drain", "Light"]
  })
}

test "a flag comes off a thing that becomes faulty, and can't be put back" with scenarios {
  play(() => {
    cottage = five_things()
    cottage.set_flagged("Sauna")
    maya = cottage.book("Maya", at: "18:00")
    expect start_form(maya) == ["Sauna", "Drain", "Light"]
    reply(maya, "Sauna", :faulty)
    expect cottage.flagged().is_empty()
    expect start_form(cottage.book("Noor", at: "18:00")) == ["Drain", "Light", "Grill"]
    cottage.set_flagged("Tap")
    expect cottage.set_flagged("Sauna") fails e and e.message.contains("needs a repair")
    expect cottage.flagged() == ["Tap"]
  })
}

test "flagging a thing again keeps the flag's time, and moving the flag back doesn't"
    with scenarios {
  play(() => {
    cottage = five_things()
    (maya, noor) = (cottage.book("Maya", at: "10:00"), cottage.book("Noor", at: "12:00"))
    for code in [copy maya, copy noor] { _ = start_form(code) }
    cottage.set_flagged("Drain")
    go_to("03-01 11:00")
    cottage.set_flagged("Drain")
    reply(maya, "Drain", :fine)
    expect cottage.flagged().is_empty()

    cottage.set_flagged("Drain")
    go_to("03-01 13:00")
    for name in ["Tap", "Drain"] { cottage.set_flagged(name) }
    reply(noor, "Drain", :fine)
    expect cottage.flagged() == ["Drain"]
  })
}

test "a flag outlasts answers about other things, and a report that's out of date" with scenarios {
  play(() => {
    cottage = five_things()
    (olu, maya) = (cottage.book("Olu", "2027-02-28", "18:00"), cottage.book("Maya", at: "18:00"))
    for code in [copy olu, copy maya] { _ = start_form(code) }
    reply(maya, "Drain", :faulty)
    cottage.repair("Drain")
    noor = cottage.book("Noor", at: "18:00")
    _ = start_form(noor)
    reply(noor, "Drain", :fine)

    cottage.set_flagged("Drain")
    go_to("03-01 10:00")
    reply(maya, "Light", :fine)
    reply(maya, "Grill", :faulty)
    reply(olu, "Drain", :faulty)
    expect cottage.flagged() == ["Drain"] and cottage.thing("Drain").standing is :confirmed
  })
}

// ## What each person sees

test "a co-host flags a thing, and the owner sees the flag and takes it off"
    with scenarios, test_tabs {
  play(() => {
    cottage = five_things()
    (rui, _) = cottage.add_cohost("rui")
    desk = cottage.host.open_tab("/houses/{cottage.id}")
    phone = rui.open_tab("/houses/{cottage.id}/things/{cottage.thing("Sauna").id}")
    phone.click("Ask next")
    expect phone.texts(css(".thing-heading .badge")) == ["Unchecked", "Flagged"]
    expect phone.has_text(css(".alert"), "asked about this first, after any repairs")

    expect becomes_true(5s, () => desk.count(css("tbody .flagged")) == 1)
    expect desk.texts(css("tbody a, tbody .flagged"))
      == ["Drain", "Light", "Grill", "Tap", "Sauna", "Flagged"]
    expect desk.texts(css(".up-next li a, .up-next li small"))
      == ["Sauna", "Flagged to ask next", "Drain", "Never confirmed", "Light", "Never confirmed"]
    expect desk.texts(css(".health dd")) == ["0", "5", "0", "0"]

    desk.click(css("tbody a", text: "Sauna"))
    desk.click("Take the flag off")
    expect desk.count(css(".flagged, .alert")) == 0
    expect becomes_true(5s, () => phone.is_visible("Ask next"))
    desk.click("Overview")
    expect desk.count(css(".flagged")) == 0
    expect desk.texts(css(".up-next li a")) == ["Drain", "Light", "Grill"]
  })
}

test "a thing's screen says why it can't be flagged" with scenarios, test_tabs {
  play(() => {
    cottage = five_things()
    maya = cottage.book("Maya", at: "18:00")
    _ = start_form(maya)
    reply(maya, "Drain", :faulty)
    cottage.set_paused(["Tap"], true)
    for (name, reason) in [
      ("Drain", "This can't be flagged while it needs a repair."),
      ("Tap", "This is paused. Resume it to flag it."),
    ] {
      tab = cottage.host.open_tab("/houses/{cottage.id}/things/{cottage.thing(name).id}")
      tab.click("Ask next")
      expect tab.is_visible(reason) and tab.count(css(".flagged")) == 0
    }
  })
}

test "a guest's page is the same whether or not their question is flagged"
    with scenarios, test_tabs {
  play(() => {
    cottage = five_things()
    cottage.set_flagged("Sauna")
    maya = cottage.book("Maya", at: "18:00")
    phone = open_tab("/checkout/{maya}")
    phone.click("Show my questions")
    expect phone.texts(css(".question h2")) == ["Sauna", "Drain", "Light"]
    expect not phone.screen().lower_ascii().contains("flag")

    while_flagged = anonymous().post_call(Server.checkout.page(maya)).body
    cottage.set_flagged("Sauna", is_flagged: false)
    expect anonymous().post_call(Server.checkout.page(maya)).body == while_flagged
  })
}
