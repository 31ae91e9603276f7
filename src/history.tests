import test_tabs { css }
import server/scenarios { move_clock }
import ../share/thing_details { Note }
import ./main { play }
import ./scenes/cottage { Cottage, cottage_with }
import ./scenes/guest { reply, start_form }

// A new guest gives this verdict on the lamp, and finds the rest fine.
fn check_out(cottage: Cottage, guest: Str, verdict: Verdict, note: Note = "") {
  code = cottage.next_guest(guest)
  for name in start_form(code) {
    reply(code, name, if name == "Lamp" { verdict } else { :fine }, note)
  }
}

test "a thing's history has its own answers and repairs, by the house's clock"
    with scenarios, test_tabs {
  play(() => {
    cottage = cottage_with(["Drain", "Lamp", "Oven"], time_zone: "Europe/Berlin")
    tab = cottage.host.open_tab("/houses/{cottage.id}/things/{cottage.thing("Lamp").id}")
    expect tab.is_visible("No guest has answered about this yet.")

    check_out(cottage, "Maya", :faulty, "It flickers")
    move_clock(24h)
    cottage.repair("Lamp", "New bulb")
    move_clock(24h)
    check_out(cottage, "Noor", :unused)
    move_clock(24h)
    check_out(cottage, "Omar", :fine)
    tab.reload()
    expect tab.texts(css(".timeline p, .timeline q, .timeline small")) == [
      "Omar found it fine", "Mar 4, 2027, 10:00 AM",
      "Noor didn't use it", "Mar 3, 2027, 10:00 AM",
      "ann recorded a repair", "New bulb", "Mar 2, 2027, 10:00 AM",
      "Maya found it faulty", "It flickers", "Mar 1, 2027, 10:00 AM",
    ]

    expect not tab.is_visible("Delete")
    expect tab.texts(css(".facts dd")) == ["In the last day", "Every 30 days", "Due in 30 days"]
  })
}

test "a long history keeps its newest events, and says that there are more" with scenarios {
  play(() => {
    cottage = cottage_with(["Lamp"])
    reading = Server.history.of_thing(cottage.id, cottage.thing("Lamp").id)
    for number in 1..=50 { check_out(cottage, "{number}", :fine) }
    expect not cottage.host.send(reading).has_older
    check_out(cottage, "51", :fine)
    shown = cottage.host.send(reading)
    expect shown.has_older and shown.events.map(it => it.who) == List.filled_by(50, i => "{51 - i}")
  })
}
