import calls { Edit }
import test_tabs { css, open_tab }
import time
import server/scenarios { becomes_true, anonymous, move_clock, stored_rows }
import ../share/house_details { HouseDetails }
import ../share/thing_details { ThingDetails, Verdict }
import ./houses
import ./main { play, restart }
import ./stays
import ./things
import ./scenes/accounts { joined }
import ./scenes/cottage { Cottage, add_house, cottage_with }
import ./scenes/guest { reply, start_form }
import ./scenes/samples { house_named, leaving }

// ## Starting

test "a guest sees nothing until they start, and then just three things" with scenarios, test_tabs {
  play(() => {
    cottage = cottage_with(["Drain", "Lamp", "Fridge", "Sauna"])
    tab = open_tab("/checkout/{cottage.next_guest("Maya")}")
    expect tab.is_visible("Thanks for staying, Maya") and tab.count(css(".question")) == 0
    tab.click("Show my questions")
    expect tab.texts(css(".question h2")) == ["Drain", "Lamp", "Fridge"]
    expect tab.received_text().contains("Fridge") and not tab.received_text().contains("Sauna")
  })
}

test "questions stay the same through edits, a new link and a restart" with scenarios {
  play(() => {
    cottage = cottage_with(["Drain", "Lamp", "Fridge", "Sauna"])
    old_code = cottage.book("Maya")
    expect start_form(old_code) == ["Drain", "Lamp", "Fridge"]

    drain = cottage.thing("Drain")
    renamed = Edit.of(drain.details, ThingDetails { ..drain.details, name: "Sink" })
    _ = cottage.host.send(Server.things.update(cottage.id, drain.id, renamed))
    cottage.set_paused(["Lamp"], true)
    new_code = cottage.replace_link("Maya")
    restart()

    expect start_form(old_code) fails e and e.kind is :not_found
    expect start_form(new_code) == ["Drain", "Lamp", "Fridge"]
    expect start_form(cottage.next_guest("Noor")) == ["Sink", "Fridge", "Sauna"]
  })
}

test "once a guest has started, their stay and their things can't be removed" with scenarios {
  play(() => {
    cottage = cottage_with(["Drain"])
    maya = cottage.add_stay(leaving("Maya"))
    expect start_form(maya.code) == ["Drain"]

    expect cottage.remove_stay("Maya") fails e and e.message.contains("has started")
    moved = Edit.of(maya.details, leaving("Maya", "2027-03-02"))
    expect cottage.host.send(Server.stays.update(cottage.id, maya.id, moved)) fails e
      and e.message.contains("has started")
    expect cottage.delete_thing("Drain") fails e and e.message.contains("pause it instead")

    renamed = Edit.of(maya.details, leaving("Maia"))
    expect cottage.host.send(Server.stays.update(cottage.id, maya.id, renamed)).guest_name == "Maia"
  })
}

test "a form can't be started too early or too late" with scenarios, test_tabs {
  play(() => {
    cottage = cottage_with(["Drain"])
    code = cottage.book("Maya", "2027-03-05")
    tab = open_tab("/checkout/{code}")
    expect tab.texts(css("strong")) == ["Mar 4, 2027, 11:00 AM"]
    expect start_form(code) fails e and e.message == "Your form opens a day before you check out."

    move_clock(24h * 7 + 2h)
    tab.reload()
    expect tab.is_visible("This form has closed")
    expect start_form(code) fails e
      and e.message == "This form has closed. Please message your host."
  })
}

test "a guest at a house with nothing listed is told so, and can come back" with scenarios {
  play(() => {
    cottage = cottage_with([])
    code = cottage.next_guest("Maya")
    expect start_form(code) fails e and e.message.contains("nothing to ask")
    _ = cottage.add_thing("Drain")
    expect start_form(code) == ["Drain"]
  })
}

test "a host can't start a form at their own house, but can at another's"
    with scenarios, test_tabs {
  play(() => {
    cottage = cottage_with(["Drain"])
    code = cottage.next_guest("Bo")
    expect cottage.host.open_tab("/checkout/{code}").is_disabled("Show my questions")
    expect cottage.host.send(Server.checkout.start(code)) fails e and e.kind is :forbidden
    joined("bo").send(Server.checkout.start(code))
  })
}

test "a wrong link says what to do" with scenarios, test_tabs {
  play(() => {
    expect open_tab("/checkout/wrong")
      .is_visible("This link doesn't work. Ask your host for a new one.")
  })
}

// ## Answering

test "a guest answers over two visits, and the host sees each answer" with scenarios, test_tabs {
  play(() => {
    cottage = cottage_with(["Drain", "Lamp", "Fridge", "Sauna"])
    code = cottage.next_guest("Maya")
    (phone, desk) =
      (open_tab("/checkout/{code}"), cottage.host.open_tab("/houses/{cottage.id}/guests"))
    phone.click("Show my questions")
    phone.click("Lamp: Faulty")
    phone.type("What's wrong with it? (optional)", "It flickers")
    phone.click("Send answer for Lamp")
    expect phone.is_visible("1 of 3 answered")
    expect becomes_true(5s, () => desk.is_visible("1 of 3 answered"))

    laptop = open_tab("/checkout/{code}", browser: "laptop")
    expect laptop.texts(css(".question h2")) == ["Drain", "Lamp", "Fridge"]
    laptop.click("Drain: Fine")
    laptop.click("Send answer for Drain")
    laptop.click("Fridge: Didn't use it")
    laptop.click("Send answer for Fridge")
    expect laptop.is_visible("That's everything. Thank you, Maya!")
    expect laptop.texts(css(".verdict")) == ["Fine", "Faulty", "Didn't use it"]

    expect becomes_true(5s, () => desk.is_visible("Finished"))
    expect desk.texts(css(".asked li > *"))
      == ["Drain", "Fine", "Lamp", "Faulty", "It flickers", "Fridge", "Didn't use it"]
  })
}

test "what wasn't used is asked again, and what's fine or faulty makes way" with scenarios {
  play(() => {
    cottage = cottage_with(["Drain", "Lamp", "Fridge", "Sauna", "Oven"])
    (maya, unused) = (cottage.next_guest("Maya"), cottage.thing("Fridge"))
    _ = start_form(maya)
    reply(maya, "Drain", :fine)
    reply(maya, "Lamp", :faulty)
    reply(maya, "Fridge", :unused)
    expect cottage.thing("Fridge") == unused
    expect start_form(cottage.next_guest("Noor")) == ["Fridge", "Sauna", "Oven"]
  })
}

test "a guest can't answer before starting, twice, or about something else" with scenarios {
  play(() => {
    cottage = cottage_with(["Drain", "Lamp", "Fridge", "Sauna"])
    code = cottage.next_guest("Maya")
    drain_is_fine = Server.checkout.answer(code, cottage.thing("Drain").id, :fine, "")
    expect anonymous().send(drain_is_fine) fails e and e.message == "Start your form first."

    _ = start_form(code)
    expect cottage.host.send(drain_is_fine) fails e and e.kind is :forbidden
    bo = joined("bo")
    for id in [cottage.thing("Sauna").id, add_house(bo).add_thing("Drain"), "no-such-thing"] {
      expect anonymous().send(Server.checkout.answer(code, id, :fine, "")) fails e
        and e.message == "That isn't one of your questions."
    }

    reply(code, "Drain", :faulty)
    expect anonymous().send(drain_is_fine) fails e and e.message.contains("already been answered")
    expect cottage.thing("Drain").standing is :faulty
  })
}

test "a late answer is dated at checkout, and one after closing is refused" with scenarios {
  play(() => {
    cottage = cottage_with(["Drain", "Lamp"])
    code = cottage.next_guest("Maya")
    _ = start_form(code)
    move_clock(73h)
    reply(code, "Drain", :fine)
    expect cottage.thing("Drain").confirmed_at == time.parse("2027-03-01T11:00:00Z")
    move_clock(1h)
    expect reply(code, "Lamp", :fine) fails e and e.message.contains("has closed")
  })
}

test "a guest reads the host's own words, and has no choices once it's closed"
    with scenarios, test_tabs {
  play(() => {
    ann = joined("ann")
    house = HouseDetails { ..house_named("Dune Cottage"), welcome: "Mind the gulls!" }
    cottage = Cottage { host: ann, id: ann.send(Server.houses.add(house)) }
    drain = ThingDetails { name: "Drain", room: "Bathroom", hint: "Did it run?", every_days: 7 }
    _ = ann.send(Server.things.add(cottage.id, drain))
    tab = open_tab("/checkout/{cottage.next_guest("Maya")}")
    expect tab.texts(css("h1, blockquote")) == ["Dune Cottage", "Mind the gulls!"]
    tab.click("Show my questions")
    expect tab.texts(css(".question h2, .question small, .question p"))
      == ["Drain", "Bathroom", "Did it run?"]
    expect tab.texts(css(".choice")) == ["Fine", "Faulty", "Didn't use it"]

    move_clock(74h)
    tab.reload()
    expect tab.is_visible("This form has closed") and tab.count(css(".choice")) == 0
  })
}

const note_label = "What's wrong with it? (optional)"

test "a guest's note outlasts a stray tap on another answer" with scenarios, test_tabs {
  play(() => {
    phone = open_tab("/checkout/{cottage_with(["Lamp"]).next_guest("Maya")}")
    phone.click("Show my questions")
    phone.click("Lamp: Faulty")
    phone.type(note_label, "It flickers")
    phone.click("Lamp: Fine")
    phone.click("Lamp: Faulty")
    expect phone.value(note_label) == "It flickers"
  })
}

test "whatever a guest taps on the way, their note isn't lost, and is only sent with faulty"
    with scenarios, test_tabs {
  set_time_limit(2m)
  (detour, reloads, verdict) = (each(Verdict.all), each(false, true), each(Verdict.all))
  play(() => {
    code = cottage_with(["Lamp"]).next_guest("Maya")
    phone = open_tab("/checkout/{code}")
    phone.click("Show my questions")
    phone.click("Lamp: Faulty")
    phone.type(note_label, "It flickers")
    phone.click("Lamp: {detour.label}")
    if reloads { phone.reload() }

    // A reload can't fill in a hidden field, so the page quotes what was in it.
    is_quoted = reloads and detour is not :faulty
    expect phone.screen().contains("You had typed: “It flickers”") == is_quoted
    phone.click("Lamp: {verdict.label}")
    expect phone.is_visible(note_label) == (verdict is :faulty)
    phone.click("Send answer for Lamp")

    saved = copy anonymous().send(Server.checkout.page(code)).questions[0]
    expect saved.verdict == verdict
    expect saved.note == if verdict is :faulty and not is_quoted { "It flickers" } else { "" }
  })
}

test "each answer that's picked is marked and counted until it's sent" with scenarios, test_tabs {
  play(() => {
    code = cottage_with(["Drain", "Lamp", "Fridge"]).next_guest("Maya")
    phone = open_tab("/checkout/{code}")
    phone.click("Show my questions")
    marks = css(".count, .question h2, .badge")
    expect phone.texts(marks) == ["0 of 3 answered", "Drain", "Lamp", "Fridge"]
    for choice in ["Drain: Fine", "Fridge: Faulty"] { phone.click(choice) }
    for _ in 0..2 {
      expect phone.texts(marks).join(", ")
        == "0 of 3 answered, 2 not sent yet, Drain, Not sent yet, Lamp, Fridge, Not sent yet"
      phone.reload()
    }

    phone.click("Fridge: Didn't use it")
    phone.click("Send answer for Drain")
    expect phone.texts(marks).join(", ")
      == "1 of 3 answered, 1 not sent yet, Drain, Fine, Lamp, Fridge, Not sent yet"

    // Someone else in the party answers it first.
    reply(code, "Fridge", :fine)
    expect becomes_true(
      5s,
      () => phone.texts(marks).join(", ") == "2 of 3 answered, Drain, Fine, Lamp, Fridge, Fine",
    )
  })
}

// ## Stopping mail

test "a guest with an address can stop it, and still answer" with scenarios, test_tabs {
  play(() => {
    cottage = cottage_with(["Lamp"])
    code = cottage.next_guest("Maya")
    phone = open_tab("/checkout/{code}")
    expect not phone.is_visible("Stop emailing me")
    expect anonymous().send(Server.checkout.stop_mail(code)) fails e and e.kind is :invalid

    _ = cottage.set_address("Maya", "maya@example.com")
    phone.reload()
    phone.click("Stop emailing me")
    expect phone.texts(css(".mail-choice")) == ["We won't email you again about this stay."]
    expect not phone.received_text().contains("maya@")
    expect start_form(code) == ["Lamp"]
    reply(code, "Lamp", :fine)
  })
}

test "a stop is for one address and one stay, and goes with that stay" with scenarios {
  play(() => {
    cottage = cottage_with(["Lamp"])
    [maya, noor] = ["Maya", "Noor"].map(
      name => cottage.add_stay(leaving(name, address: "mya@example.com"))
    ) else panic("there are two")
    anonymous().send(Server.checkout.stop_mail(maya.code))
    expect not is_stopped(noor.code)
    expect not is_stopped(cottage.set_address("Maya", each(none, some("maya@example.com"))))
    expect anonymous().send(Server.checkout.stop_mail(maya.code)) fails e and e.kind is :not_found
    expect is_stopped(cottage.set_address("Maya", "MYA@example.com"))

    anonymous().send(Server.checkout.stop_mail(noor.code))
    cottage.remove_stay("Maya")
    expect stored_rows("stops").size == 1 and is_stopped(noor.code)
  })
}

fn is_stopped(code: Str) -> Bool { anonymous().send(Server.checkout.page(code)).is_mail_stopped }
