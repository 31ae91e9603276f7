import test_tabs { css, open_tab }
import server/scenarios { anonymous }
import ./main { play }
import ./scenes/accounts { join_by_form, joined }
import ./scenes/cottage { cottage_with }
import ./scenes/samples { house_named }

test "a new host adds a house, finding its time zone by a city" with scenarios, test_tabs {
  play(() => {
    tab = open_tab("/")
    join_by_form(tab, "ann")
    expect tab.is_visible("Start with your first house")
    tab.click("Add a house")
    tab.type("Name of the house", "Dune Cottage")
    tab.type("Time zone at the house", "los ang")
    tab.click("America/Los Angeles")
    tab.click("Add house")
    tab.click("Settings")
    expect tab.value("Time zone at the house") == "America/Los_Angeles"
    tab.click("All houses")
    expect tab.texts(css(".houses h2")) == ["Dune Cottage"]
  })
}

test "a host renames a house, but can't make up a time zone" with scenarios, test_tabs {
  play(() => {
    cottage = cottage_with([])
    tab = cottage.host.open_tab("/houses/{cottage.id}/settings")
    tab.type("Name of the house", "The Hut")
    tab.click("Save")
    expect tab.texts(css("h1")) == ["The Hut"]
    tab.type("Time zone at the house", "Atlantis")
    tab.press("escape")
    tab.click("Save")
    expect tab.is_visible("Choose a time zone from the list.")
  })
}

test "the time zone box suggests places, and nothing for an offset or an abbreviation"
    with scenarios, test_tabs {
  play(() => {
    cottage = cottage_with([])
    tab = cottage.host.open_tab("/houses/{cottage.id}/settings")
    for typed in ["GMT+2", "GMT-5", "EST"] {
      tab.type("Time zone at the house", typed)
      expect tab.texts(css("[role=option]")) == []
      expect tab.is_visible("Try the nearest large city.")
    }

    for (typed, only) in [
      ("athens", "Europe/Athens"), ("york", "America/New York"), ("New York", "America/New York"),
      ("utc", "UTC"),
    ] {
      tab.type("Time zone at the house", typed)
      expect tab.texts(css("[role=option]")) == [only]
    }
  })
}

test "any zone's full name is accepted, and is kept when the house is renamed"
    with scenarios, test_tabs {
  play(() => {
    cottage = cottage_with([])
    tab = cottage.host.open_tab("/houses/{cottage.id}/settings")
    tab.type("Time zone at the house", "Etc/GMT+2")
    tab.click("Save")
    tab.reload()
    tab.type("Name of the house", "The Hut")
    tab.click("Save")
    expect cottage.host.send(Server.houses.details(cottage.id))
      == house_named("The Hut", "Etc/GMT+2")
  })
}

test "a stranger can't tell someone's house from one that doesn't exist" with scenarios {
  play(() => {
    (house_id, bo) = (cottage_with([]).id, joined("bo"))
    expect bo.send(Server.houses.list()).is_empty()
    for id in [copy house_id, "no-such-house"] {
      expect bo.send(Server.houses.details(id)) fails e
        and e.message == "That house isn't one of yours."
    }

    expect anonymous().send(Server.houses.details(house_id)) fails e and e.kind is :signed_out
  })
}

test "a host is warned while they're changing the time zone" with scenarios, test_tabs {
  play(() => {
    cottage = cottage_with([])
    tab = cottage.host.open_tab("/houses/{cottage.id}/settings")
    tab.type("Name of the house", "The Hut")
    expect tab.count(css(".alert")) == 0
    tab.type("Time zone at the house", "lisb")
    tab.click("Europe/Lisbon")
    expect tab.has_text(css(".alert"), "keeps their checkout's date and time, now in the new zone")
    expect tab.has_text(css(".alert"), "Other checkouts stay at the same moment")
    tab.click("Save")
    expect tab.count(css(".alert")) == 0
  })
}
