// Follows the example in README.md, step by step.
import test_tabs { BrowserTab, css, open_tab }
import server/scenarios
import ./main { go_to, play }
import ./scenes/accounts { join_by_form }

// The host adds a guest, who opens their link in another browser and starts.
fn add_and_start(desk: BrowserTab, name: Str) -> BrowserTab {
  desk.click("Guests")
  desk.click("Add a guest")
  desk.type("Guest's name", name)
  desk.click("Make their link")
  desk.click("Copy link")
  code = Text((desk.copied() else "").cut_last('/').1 else "")
  desk.click("Done")
  phone = open_tab("/checkout/{code}", browser: "private")
  phone.click("Show my questions")
  phone
}

test "the example works whatever the day and the hour" with scenarios, test_tabs {
  set_time_limit(2m)
  begins = each("03-01 10:59", "03-01 11:00", "03-27 23:59", "12-31 23:59")
  play(() => {
    go_to(begins)
    desk = open_tab("/")
    join_by_form(desk, "ann")
    desk.click("Add a house")
    desk.type("Name of the house", "Dune Cottage")
    desk.type("Time zone at the house", "UTC")
    desk.press("escape")
    desk.click("Add house")
    for idea in ["Shower drain", "Porch light", "Hot water", "Wi-Fi"] { desk.click("Add {idea}") }

    maya = add_and_start(desk, "Maya")
    expect maya.texts(css(".question h2")) == ["Shower drain", "Porch light", "Hot water"]
    for (name, verdict) in [
      ("Shower drain", "Fine"), ("Porch light", "Faulty"), ("Hot water", "Didn't use it"),
    ] {
      maya.click("{name}: {verdict}")
      maya.click("Send answer for {name}")
    }

    // This takes the scene past a checkout or a midnight.
    scenarios.wait(2m)
    desk.click("Overview")
    expect desk.texts(css(".fault h3")) == ["Porch light"]
    desk.click("Record a repair of Porch light")
    desk.click("Mark as repaired")

    noor = add_and_start(desk, "Noor")
    expect noor.texts(css(".question h2")) == ["Porch light", "Hot water", "Wi-Fi"]
    noor.click("Porch light: Fine")
    noor.click("Send answer for Porch light")
    desk.click("Overview")
    expect desk.texts(css(".health h2")) == ["2 of 4 things confirmed on time"]
    expect desk.texts(css("tbody a, tbody .badge")).chunks(2).map(row => row.join(": "))
      == ["Hot water: Unchecked", "Wi-Fi: Unchecked", "Shower drain: Fine", "Porch light: Fine"]
  })
}
