// What happens between people: calls at the same time, lost replies, crashes and prying guests.
import calls { Seen }
import tasks
import test_tabs { css, open_tab }
import server/scenarios { anonymous, becomes_true, power_loss, start, wait }
import server/two_worlds
import ../share/thing_details { ThingDetails, Verdict }
import ./checkout
import ./history
import ./main { go_to, in_2027, play }
import ./repairs
import ./stays
import ./things
import ./scenes/accounts { joined }
import ./scenes/cottage { Cottage, cottage_with }
import ./scenes/guest { reply, start_form }
import ./scenes/samples { leaving }

fn deeds(cottage: Cottage, name: Str) -> List<history.Deed> {
  reading = Server.history.of_thing(cottage.id, cottage.thing(name).id)
  cottage.host.send(reading).events.map(event => event.deed)
}

test "a party that starts and answers on several phones at once counts once" with scenarios {
  play(() => {
    cottage = cottage_with(["Drain", "Lamp", "Fridge", "Sauna"])
    (code, lamp_id) = (cottage.next_guest("Maya"), copy cottage.thing("Lamp").id)
    simulate(only: [], () => {
      were_saved = tasks.map_index(3, i => {
        expect start_form(code) == ["Drain", "Lamp", "Fridge"]
        answering = Server.checkout.answer(code, lamp_id, Verdict.all[i], "")
        anonymous().post_call(answering).status() == 200
      })

      expect were_saved.count(it => it) == 1
      winner = were_saved.find(true) else panic("one was saved")
      expect deeds(cottage, "Lamp") == [:answered(Verdict.all[winner])]
    })
  })
}

test "two hosts' repairs and an earlier guest's fine, all at once, leave one repair"
    with scenarios {
  play(() => {
    cottage = cottage_with(["Lamp"])
    (rui, _) = cottage.add_cohost("rui")
    (maya, noor) = (cottage.next_guest("Maya"), cottage.next_guest("Noor"))
    for code in [copy maya, copy noor] { _ = start_form(code) }
    reply(maya, "Lamp", :faulty)
    fault = cottage.fault("Lamp")
    recording = Server.repairs.record(cottage.id, Seen.of(fault.summary()), "")
    simulate(only: [], () => {
      (by_ann, by_rui, _) = tasks.all(
        () => cottage.host.post_call(recording).status(),
        () => rui.post_call(recording).status(),
        () => reply(noor, "Lamp", :fine),
      )

      expect [by_ann, by_rui].sorted() == [200, 400]
      expect deeds(cottage, "Lamp").count(it => it is :repaired) == 1
      expect cottage.thing("Lamp").standing is :repaired
    })
  })
}

test "an earlier guest's report, sent as a repair is recorded, is read first or is out of date"
    with scenarios {
  play(() => {
    cottage = cottage_with(["Lamp"])
    (maya, noor) = (cottage.next_guest("Maya"), cottage.next_guest("Noor"))
    for code in [copy maya, copy noor] { _ = start_form(code) }
    reply(maya, "Lamp", :faulty)
    go_to("03-01 12:00")
    lamp_id = copy cottage.thing("Lamp").id
    fault = cottage.fault("Lamp")
    recording = Server.repairs.record(cottage.id, Seen.of(fault.summary()), "")
    simulate(only: [], () => {
      (status, _) = tasks.all(
        () => cottage.host.post_call(recording).status(),
        () => anonymous().send(Server.checkout.answer(noor, lamp_id, :faulty, "")),
      )

      events = cottage.host.send(Server.history.of_thing(cottage.id, lamp_id)).events
      late = events.count(event => event.is_out_of_date)
      expect (status, cottage.thing("Lamp").standing, late) is (200, :repaired, 1)
        | (400, :faulty, 0)
    })
  })
}

test "a thing that's deleted as a guest starts is either gone or asked about" with scenarios {
  play(() => {
    cottage = cottage_with(["Drain", "Lamp"])
    (code, lamp) = (cottage.next_guest("Maya"), cottage.thing("Lamp"))
    deleting = Server.things.delete(cottage.id, lamp.id, Seen.of(lamp.details))
    simulate(only: [], () => {
      (asked, status) =
        tasks.all(() => start_form(code), () => cottage.host.post_call(deleting).status())
      expect (asked.join(" "), status) is ("Drain", 200) | ("Drain Lamp", 400)
      for name in asked { reply(code, name, :fine) }
      expect cottage.things().map(it => it.details.name) == asked
    })
  })
}

test "two hosts who flag as a guest starts leave one flag, and the guest gets a whole form"
    with scenarios {
  play(() => {
    cottage = cottage_with(["Drain", "Lamp", "Fridge", "Tap", "Sauna"])
    ((rui, _), code) = (cottage.add_cohost("rui"), cottage.next_guest("Maya"))
    simulate(only: [], () => {
      (asked, _, _) = tasks.all(
        () => start_form(code),
        () => cottage.set_flagged("Tap"),
        () => cottage.as_host(rui).set_flagged("Sauna"),
      )

      expect asked.join(" ") is "Drain Lamp Fridge" | "Tap Drain Lamp" | "Sauna Drain Lamp"
      expect cottage.flagged().join(" ") is "Tap" | "Sauna"
    })
  })
}

test "a thing that's flagged as it's reported faulty is left without the flag" with scenarios {
  play(() => {
    cottage = cottage_with(["Lamp", "Tap"])
    (code, lamp_id) = (cottage.next_guest("Maya"), copy cottage.thing("Lamp").id)
    _ = start_form(code)
    cottage.set_flagged("Tap")
    simulate(only: [], () => {
      (status, _) = tasks.all(
        () => cottage.host.post_call(Server.things.set_flagged(cottage.id, lamp_id, true)).status(),
        () => anonymous().send(Server.checkout.answer(code, lamp_id, :faulty, "")),
      )

      expect (status, cottage.flagged().join(" ")) is (200, "") | (400, "Tap")
    })
  })
}

test "a link that's replaced as it's used either answers first or saves nothing" with scenarios {
  play(() => {
    cottage = cottage_with(["Lamp"])
    maya = cottage.add_stay(leaving("Maya"))
    _ = start_form(maya.code)
    answering = Server.checkout.answer(maya.code, cottage.thing("Lamp").id, :fine, "")
    simulate(only: [], () => {
      (status, _) = tasks.all(
        () => anonymous().post_call(answering).status(),
        () => cottage.host.send(Server.stays.replace_link(cottage.id, maya.id)),
      )

      expect (status, deeds(cottage, "Lamp").size) is (200, 1) | (404, 0)
      expect anonymous().send(Server.checkout.page(maya.code)) fails e and e.kind is :not_found
    })
  })
}

test "a guest who starts as the time zone is corrected keeps the checkout that they started with"
    with scenarios {
  play(() => {
    cottage = cottage_with(["Lamp"])
    code = cottage.next_guest("Maya")
    reading = Server.checkout.page(code)
    simulate(only: [], () => {
      (opened_at, _) = tasks.all(
        () => {
          expect start_form(code) == ["Lamp"]
          anonymous().send(reading).opens_at
        },
        () => cottage.set_time_zone("Europe/Berlin"),
      )

      expect anonymous().send(reading).opens_at == opened_at
      shown = cottage.current_stays()[0].details.time.hour
      expect [(in_2027("02-28 11:00"), 12), (in_2027("02-28 10:00"), 11)].has(
        (opened_at, Int(shown))
      )
    })
  })
}

test "a guest whose replies are lost still starts and answers once" with scenarios, test_tabs {
  play(() => {
    cottage = cottage_with(["Drain", "Lamp"])
    phone = open_tab("/checkout/{cottage.next_guest("Maya")}")
    phone.set_network(:lost_reply(1), only: "/_calls/checkout/start")
    phone.click("Show my questions")
    wait(10s)
    phone.click("Lamp: Faulty")
    phone.set_network(:lost_reply(1), only: "/_calls/checkout/answer")
    phone.click("Send answer for Lamp")
    wait(10s)
    expect phone.is_visible("1 of 2 answered") and not phone.screen().contains("already")
    expect deeds(cottage, "Lamp") == [:answered(:faulty)]
  })
}

test "a guest who reloads halfway through a note can still send it" with scenarios, test_tabs {
  play(() => {
    cottage = cottage_with(["Lamp"])
    phone = open_tab("/checkout/{cottage.next_guest("Maya")}")
    phone.click("Show my questions")
    phone.click("Lamp: Faulty")
    phone.type("What's wrong with it? (optional)", "It flickers")
    phone.reload()
    phone.click("Send answer for Lamp")
    expect cottage.faults()[0].reports[0].note == "It flickers"
  })
}

test "a host's open screen shows a fault, which outlasts a power cut" with scenarios, test_tabs {
  play(() => {
    cottage = cottage_with(["Lamp"])
    (desk, maya) = (cottage.host.open_tab("/houses/{cottage.id}"), cottage.next_guest("Maya"))
    _ = start_form(maya)
    reply(maya, "Lamp", :faulty, "It flickers")
    expect becomes_true(5s, () => desk.texts(css(".fault q")) == ["It flickers"])
    power_loss()
    start([])
    desk.reload()
    expect desk.texts(css(".fault q")) == ["It flickers"]
  })
}

// This is compared by hand, since two_worlds would give Bo every code, including Maya's.
test "a guest's page gives no sign of another guest, a fault or a repair" with scenarios {
  play(() => {
    cottage = cottage_with(["Drain", "Lamp"])
    bo = cottage.next_guest("Bo")
    _ = start_form(bo)
    reading = Server.checkout.page(bo)
    before = anonymous().post_call(reading).body
    expect before.contains("Lamp")

    maya = cottage.next_guest("Maya")
    _ = start_form(maya)
    reply(maya, "Drain", :fine)
    reply(maya, "Lamp", :faulty, "It flickers")
    expect anonymous().post_call(reading).body == before
    cottage.repair("Lamp", "New bulb")
    expect anonymous().post_call(reading).body == before
  })
}

// This plays a scene twice, changing only a secret, and fails if any route then sends the outsiders
// something different. Bo is signed in, and has a guest's link.
test "a guest can't tell what else is on the list" with scenarios {
  set_time_limit(5m)
  two_worlds.run(play, worlds => {
    (cottage, bo) = (cottage_with(["Drain", "Lamp", "Fridge"]), joined("bo"))
    bo.send(Server.checkout.start(cottage.next_guest("Bo")))
    safe = ThingDetails { name: "The hidden safe", every_days: 30 }
    _ = worlds.secretly(
      owner: cottage.host,
      outsiders: [bo, anonymous()],
      () => cottage.host.post_call(Server.things.add(cottage.id, safe)),
    )
  })
}
