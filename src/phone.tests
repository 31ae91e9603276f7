import test_tabs { css, open_tab }
import server/scenarios
import ../share/thing_details { ThingDetails }
import ./main { play }
import ./things
import ./scenes/accounts { joined }
import ./scenes/cottage { add_house }
import ./scenes/guest { reply, start_form }

test "the longest words that can be saved fit on a small phone" with scenarios, test_tabs {
  set_time_limit(2m)
  play(() => {
    (ann, name) = (joined("ann"), "W".repeat(80))
    cottage = add_house(ann, name)
    details = ThingDetails { name, room: "W".repeat(60), hint: "W".repeat(200), every_days: 3_650 }
    thing_id = ann.send(Server.things.add(cottage.id, details))
    (answered, unanswered) = (cottage.next_guest(name), cottage.next_guest(name))
    for code in [copy answered, copy unanswered] { _ = start_form(code) }
    reply(answered, name, :faulty, "W".repeat(1_000))

    flagged_name = "M".repeat(80)
    flagged_id = cottage.add_thing(flagged_name)
    cottage.set_flagged(flagged_name)
    _ = cottage.set_address(name, "{"w".repeat(64)}@{"w".repeat(63)}.com")

    tab = ann.open_tab("/")
    tab.resize(360, 740)
    house = "/houses/{cottage.id}"
    for path in [
      "/",
      "{house}",
      "{house}/guests",
      "{house}/settings",
      "{house}/things/{thing_id}",
      "{house}/things/{flagged_id}",
    ] {
      tab.visit(path)
      expect not tab.overflows_horizontally(css("html"))
    }

    phone = open_tab("/")
    phone.resize(360, 740)
    for code in [answered, unanswered] {
      phone.visit("/checkout/{code}")
      expect not phone.overflows_horizontally(css("html"))
    }
  })
}
