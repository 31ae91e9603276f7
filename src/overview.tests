import test_tabs { BrowserTab, css }
import server/scenarios { move_clock, wait }
import ../share/thing_details { ThingDetails, Verdict }
import ./main { play }
import ./things { Standing }
import ./scenes/cottage { Cottage, cottage_with }
import ./scenes/guest { reply, start_form }

expect checkouts_a_month([]) == 0
expect checkouts_a_month([365]) == 1
expect checkouts_a_month([30, 30, 30]) == 1
expect checkouts_a_month([30, 30, 30, 30]) == 2
expect checkouts_a_month([3, 365]) == 10

// It's March 13. Two guests answered on March 1, and the lamp has been repaired since.
fn lived_in_cottage() -> Cottage {
  cottage = cottage_with([])
  intervals: [(Str, Days)] = [
    ("Drain", 7), ("Lamp", 30), ("Fridge", 20), ("Oven", 30), ("Sauna", 30), ("Wi-Fi", 10),
    ("Bikes", 30), ("Piano", 365), ("Kettle", 60),
  ]

  for (name, days) in intervals { _ = cottage.add_thing(name, days) }
  for guest in ["Maya", "Noor"] {
    code = cottage.next_guest(guest)
    for name in start_form(code) {
      reply(code, name, if name is "Lamp" | "Oven" | "Sauna" { :faulty } else { :fine })
    }
  }

  cottage.set_paused(["Bikes"], true)
  move_clock(24h * 12 + 1h)
  cottage.repair("Lamp")
  cottage
}

test "the overview says how each thing stands, and what's asked next" with scenarios, test_tabs {
  play(() => {
    cottage = lived_in_cottage()
    tab = cottage.host.open_tab("/houses/{cottage.id}")
    expect tab.texts(css(".health h2")) == ["1 of 8 things confirmed on time"]
    expect tab.texts(css(".health dt, .health dd"))
      == ["Fine", "1", "Due a look", "4", "To recheck", "1", "Faulty", "2"]
    bars = tab.bounding_boxes(css(".tally-bar span"))
    expect bars.map(bar => (bar.width / bars[0].width).round()) == [1.0, 4.0, 1.0, 2.0]
    expect tab.texts(css(".pace"))
      == ["Keeping this list up to date takes about 5 checkouts a month."]
    expect tab.texts(css(".fault h3")) == ["Oven", "Sauna"]
    expect tab.texts(css(".up-next li a, .up-next li small"))
      == ["Lamp", "To check the repair", "Piano", "Never confirmed", "Kettle", "Never confirmed"]

    expect tab.texts(css("tbody td")).chunks(5).map(cells => cells.join(" | ")) == [
      "Oven | Faulty | Never | Every 30 days | After a repair",
      "Sauna | Faulty | Never | Every 30 days | After a repair",
      "Lamp | Repaired | Never | Every 30 days | With the next guest",
      "Drain | Overdue | 12 days ago | Every week | 5 days overdue",
      "Wi-Fi | Overdue | 12 days ago | Every 10 days | 2 days overdue",
      "Piano | Unchecked | Never | Every year | Due now",
      "Kettle | Unchecked | Never | Every 60 days | Due now",
      "Fridge | Fine | 12 days ago | Every 20 days | Due in 8 days",
    ]

    expect (tab.attribute(css(".confirmed .gauge span"), "style") else "").contains("40%")
    expect start_form(cottage.next_guest("Omar")) == ["Lamp", "Piano", "Kettle"]
    tab.click("All houses")
    expect tab.texts(css(".houses p, .houses .badge"))
      == ["1 of 8 things confirmed on time", "2 faulty", "1 to recheck", "4 due a look"]
  })
}

test "a host is told when three guests in a row didn't use a thing" with scenarios, test_tabs {
  play(() => {
    cottage = cottage_with(["Fireplace", "Drain"])
    tab = cottage.host.open_tab("/houses/{cottage.id}")
    for verdict in [Verdict.unused, :fine, :unused, :unused, :unused] {
      expect tab.count(css(".up-next .unused")) == 0
      code = cottage.next_guest("Maya")
      _ = start_form(code)
      reply(code, "Fireplace", verdict)
      tab.reload()
    }

    tab.click("Pause Fireplace")
    expect tab.texts(css(".up-next li a")) == ["Drain"]
  })
}

test "a fault shows on its own thing's screen, and moves aside when that's paused"
    with scenarios, test_tabs {
  play(() => {
    cottage = lived_in_cottage()
    tab = cottage.host.open_tab("/houses/{cottage.id}/things/{cottage.thing("Oven").id}")
    expect tab.texts(css(".fault h3")) == ["Oven"]
    tab.click("Pause")
    tab.click("Overview")
    expect tab.texts(css(".fault h3")) == ["Sauna"]
    expect tab.texts(css(".paused a, .paused .badge")) == ["Oven", "Faulty", "Bikes"]
  })
}

fn search(tab: BrowserTab, word: Str) -> List<Text> {
  tab.type(css("input[type=search]"), word)
  wait(1s)
  tab.texts(css("tbody a"))
}

test "a search for a status finds the things that show it" with scenarios, test_tabs {
  play(() => {
    cottage = lived_in_cottage()
    tab = cottage.host.open_tab("/houses/{cottage.id}")
    expect search(tab, "confirmed").is_empty()
    expect search(tab, "fine") == ["Fridge"]
    expect search(tab, "unchecked") == ["Piano", "Kettle"]
  })
}

test "a search finds just the rows whose name, place or status has the word"
    with scenarios, test_tabs {
  set_time_limit(2m)
  play(() => {
    cottage = lived_in_cottage()
    details = ThingDetails { name: "Fireplace", room: "Lounge", hint: "Smoky?", every_days: 91 }
    _ = cottage.host.send(Server.things.add(cottage.id, details))
    tab = cottage.host.open_tab("/houses/{cottage.id}")
    names = tab.texts(css("tbody a"))
    rows = tab.texts(css("tbody td")).chunks(5).map(cells => "{cells[0]} {cells[1]}".lower_ascii())

    shown = rows.flat_map(row => row.words().list().map(word => Text(word)))
    unseen = Standing.all.map(it => Text(it.name)) + ["fir", "smoky", "2027", "91", "-5"]
    for word in Set.of(shown + unseen) {
      positions = List.filled_by(rows.size, i => i).filter(i => rows[i].contains(word))
      expect (word, search(tab, word)) == (word, positions.map(i => names[i]))
    }
  })
}
