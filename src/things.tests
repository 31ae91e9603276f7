import test_tabs { css }
import server/scenarios
import ../share/thing_details { Days }
import ./main { play }
import ./scenes/cottage { add_house, cottage_with }
import ./scenes/samples { on_day, thing_with }

test "a thing is overdue from the moment that it's due, and part of a day counts as one left" {
  candidate = Candidate {
    id: "",
    thing: thing_with(every_days: 30, confirmed: 10),
    is_flagged: false,
    is_often_unused: false,
    rests_until: none,
  }

  moments = [on_day(10), on_day(40) - 1ms, on_day(40), on_day(41) - 1ms, on_day(41)]
  expect moments
      .map(now => listed(candidate, Zone.new_utc(), now))
      .map(it => (it.standing, it.days_left))
    == [(:confirmed, 30), (:confirmed, 1), (:overdue, 0), (:overdue, 0), (:overdue, -1)]
}

test "a host lists a thing, after being told what's wrong with it" with scenarios, test_tabs {
  play(() => {
    cottage = cottage_with([])
    tab = cottage.host.open_tab("/houses/{cottage.id}")
    tab.click("Add a thing")
    tab.type("Thing", "Porch light")
    tab.type("Days between looks", "0")
    tab.click("Add to the list")
    expect tab.is_visible("Choose from 1 to 3,650 days.")
    tab.click("Weekly")
    tab.click("Add to the list")
    expect tab.texts(css("tbody td"))
      == ["Porch light", "Unchecked", "Never", "Every week", "Due now"]
  })
}

test "a host edits a thing, pauses it, resumes it and deletes it" with scenarios, test_tabs {
  play(() => {
    cottage = cottage_with([])
    tab = cottage.host.open_tab("/houses/{cottage.id}/things/{cottage.add_thing("Kettle")}")
    tab.click("Edit")
    tab.type("Thing", "Toaster")
    tab.type("Days between looks", "45")
    tab.click("Save")
    tab.click("Pause")
    expect tab.texts(css(".facts dd")) == ["Never", "Every 45 days", "Paused"]

    tab.click("Overview")
    expect tab.texts(css(".paused li")) == ["Toaster"] and tab.count(css("tbody tr")) == 0
    tab.click("Toaster")
    tab.click("Resume")
    expect tab.texts(css(".facts dd")) == ["Never", "Every 45 days", "Due now"]

    tab.click("Delete")
    tab.click("Delete it")
    expect tab.is_visible("What would you check if you were there?")
  })
}

test "an edit or a deletion from an out-of-date screen is refused" with scenarios {
  play(() => {
    cottage = cottage_with([])
    id = cottage.add_thing("Kettle")
    seen = cottage.host.send(Server.things.one(cottage.id, id)).details
    _ = cottage.host.send(Server.things.update(cottage.id, id, Edit.of(seen, ThingDetails {
      ..seen,
      name: "Oven",
    })))

    late_edit = Edit.of(seen, ThingDetails { ..seen, every_days: 7 })
    expect cottage.host.send(Server.things.update(cottage.id, id, late_edit)) fails e
      and e.message.contains("changed")
    expect cottage.host.send(Server.things.delete(cottage.id, id, Seen.of(seen))) fails e
      and e.message.contains("changed")
    expect cottage.host.send(Server.things.one(cottage.id, id)).details.name == "Oven"
  })
}

test "a full list takes no more, and another house's doesn't count" with scenarios {
  play(() => {
    full = cottage_with([])
    other = add_house(full.host)
    for number in 1..=300 { _ = full.add_thing("Lamp {number}") }
    expect full.add_thing("One more") fails e and e.message == "A house can have up to 300 things."
    _ = other.add_thing("One more")
  })
}

test "an idea is listed with one click, and isn't offered again" with scenarios, test_tabs {
  play(() => {
    cottage = cottage_with([])
    _ = cottage.add_thing("porch light")
    tab = cottage.host.open_tab("/houses/{cottage.id}")
    tab.click("Add Shower drain")
    expect tab.texts(css("tbody a")) == ["porch light", "Shower drain"]
    offered = tab.texts(css(".ideas button"))
    expect offered.has("Fridge")
      and not offered.has("Shower drain")
      and not offered.has("Porch light")
  })
}
