import calls { Edit }
import test_tabs { css }
import server/scenarios
import ../share/thing_details { ThingDetails, Verdict }
import ./main { go_to, play }
import ./thing { Condition }
import ./things
import ./scenes/accounts { signed_in }
import ./scenes/cottage { Cottage, cottage_with }
import ./scenes/guest { reply, start_form }
import ./scenes/samples { four_things, on_day, thing_with }

// The newest was given on day 10, and each of the others a day before the last.
fn given(verdicts: [Verdict]) -> List<Answer> {
  List.filled_by(verdicts.size, i => Answer { verdict: verdicts[i], note: "", at: on_day(10 - i) })
}

test "a rest takes three answers in a row and no open fault, and ends 720 hours after the latest" {
  (unused, other) = (given([:unused, :unused, :unused]), each(Verdict.fine, Verdict.faulty))
  expect end_of_rest(thing_with(), unused, on_day(40) - 1ms) == on_day(40)
  expect end_of_rest(thing_with(), unused, on_day(40)) is none
  for latest in [
    [],
    given([:unused, :unused]),
    given([other, :unused, :unused]),
    given([:unused, :unused, other]),
  ] {
    expect end_of_rest(thing_with(), latest, on_day(10)) is none
  }

  for condition in [Condition.faulty("stay"), Condition.repaired(on_day(1))] {
    expect end_of_rest(thing_with(condition: condition), unused, on_day(10)) is none
  }
}

// A guest starts on this day of 2027, and gives these answers in the order asked. This returns
// their questions, having checked that the host's preview showed the same.
fn ask_on(cottage: Cottage, day: Str, verdicts: [Verdict], at: Str = "10:00") -> List<Text> {
  go_to("{day} {at}")
  preview = cottage.preview()
  code = cottage.book("Guest", "2027-{day}")
  asked = start_form(code)
  expect preview == asked
  for i, verdict in verdicts { reply(code, asked[i], verdict) }
  asked
}

fn rests_until(cottage: Cottage, name: Str) -> Text? {
  cottage.thing(name).rests_until.map(day => "{day}")
}

fn cottage_with_three_resting() -> Cottage {
  cottage = cottage_with(["Fireplace", "Sauna", "Kayak", "Drain", "Light"])
  for day in ["03-02", "03-03", "03-04"] {
    expect ask_on(cottage, day, [:unused; 3]) == ["Fireplace", "Sauna", "Kayak"]
  }

  cottage
}

test "things that three guests didn't use make way, until their rests end" with scenarios {
  play(() => {
    var cottage = cottage_with_three_resting()
    expect ask_on(cottage, "03-05", [:fine, :fine, :unused]) == ["Drain", "Light", "Fireplace"]
    expect rests_until(cottage, "Fireplace") == "2027-04-04"
    go_to("04-03 09:00")
    cottage.host = signed_in("ann")  // A session lasts 30 days.

    // It's the start that counts, though this guest checks out after two rests have ended.
    expect ask_on(cottage, "04-03", [], at: "09:59") == ["Drain", "Light", "Sauna"]
    expect ask_on(cottage, "04-03", [:unused], at: "12:00") == ["Sauna", "Kayak", "Drain"]
    expect rests_until(cottage, "Sauna") == "2027-05-03" and rests_until(cottage, "Kayak") is none
    expect ask_on(cottage, "04-03", [], at: "12:01") == ["Kayak", "Drain", "Light"]
  })
}

test "a repaired thing goes first however many guests didn't use it" with scenarios {
  play(() => {
    cottage = cottage_with_three_resting()
    expect ask_on(cottage, "03-05", [:fine, :fine, :faulty]) == ["Drain", "Light", "Fireplace"]
    go_to("03-06 09:00")
    cottage.repair("Fireplace")
    for day in ["03-07", "03-08", "03-09", "03-10"] {
      expect ask_on(cottage, day, [:unused])[0] == "Fireplace"
      expect rests_until(cottage, "Fireplace") is none
    }
  })
}

test "answers count in the order that they were given, and one that's out of date ends a rest"
    with scenarios {
  play(() => {
    cottage = cottage_with(["Sauna", "Drain"])
    ada = cottage.next_guest("Ada")
    _ = start_form(ada)
    _ = ask_on(cottage, "03-01", [:faulty])
    go_to("03-01 12:00")
    cottage.repair("Sauna")
    expect ask_on(cottage, "03-02", [:fine, :fine]) == ["Sauna", "Drain"]
    for at in ["10:01", "10:02", "10:03"] { _ = ask_on(cottage, "03-02", [:unused], at: at) }
    expect ask_on(cottage, "03-03", []) == ["Drain", "Sauna"]
    reply(ada, "Sauna", :faulty)
    expect ask_on(cottage, "03-03", [], at: "10:01") == ["Sauna", "Drain"]
  })
}

// ## What a host sees

test "the list says until when a thing rests, and its status and figures are as they were"
    with scenarios, test_tabs {
  play(() => {
    cottage = cottage_with_three_resting()
    tab = cottage.host.open_tab("/houses/{cottage.id}")
    expect tab.texts(css("tbody a, tbody .badge, tbody .muted, tbody .next-look, .resting")) == [
      "Fireplace", "Unchecked", "Never", "Due now", "Resting until Apr 3, 2027",
      "Sauna", "Unchecked", "Never", "Due now", "Resting until Apr 3, 2027",
      "Kayak", "Unchecked", "Never", "Due now", "Resting until Apr 3, 2027",
      "Drain", "Unchecked", "Never", "Due now",
      "Light", "Unchecked", "Never", "Due now",
    ]

    expect tab.texts(css(".health dd")) == ["0", "5", "0", "0"]
    expect tab.texts(css(".up-next li a")) == ["Drain", "Light", "Fireplace"]
  })
}

test "a thing's screen has its rest by the house's calendar, through an edit and a pause"
    with scenarios, test_tabs {
  play(() => {
    cottage = cottage_with(["Sauna"])
    _ = ask_on(cottage, "03-01", [:fine])
    for day in ["03-02", "03-03", "03-04"] { _ = ask_on(cottage, day, [:unused], at: "09:00") }
    sauna = cottage.thing("Sauna")
    daily = Edit.of(sauna.details, ThingDetails { ..sauna.details, every_days: 1 })
    _ = cottage.host.send(Server.things.update(cottage.id, sauna.id, daily))
    cottage.set_time_zone("Pacific/Honolulu")

    tab = cottage.host.open_tab("/houses/{cottage.id}/things/{sauna.id}")
    shown = css(".thing-heading .badge, .next-look, .resting")
    expect tab.texts(shown) == ["Overdue", "1 day overdue", "Resting until Apr 2, 2027"]
    tab.click("Pause")
    expect not tab.screen().contains("Resting")
    tab.click("Resume")
    expect tab.texts(shown) == ["Overdue", "1 day overdue", "Resting until Apr 2, 2027"]
  })
}

fn three_skip(cottage: Cottage, name: Str) {
  for guest in ["Ada", "Bea", "Cy"] {
    code = cottage.book(guest)
    _ = start_form(code)
    reply(code, name, :unused)
  }
}

const preview_lines = ".up-next li a, .up-next li small"
const unused_hint = "The last three guests didn't use it. Pause it"

test "the preview says that a repaired thing wasn't used, though it isn't resting"
    with scenarios, test_tabs {
  play(() => {
    cottage = cottage_with(four_things)
    ola = cottage.book("Ola")
    _ = start_form(ola)
    reply(ola, "Grill", :faulty)
    cottage.repair("Grill")
    three_skip(cottage, "Grill")

    tab = cottage.host.open_tab("/houses/{cottage.id}")
    expect tab.texts(css(preview_lines)) == [
      "Grill", "To check the repair", unused_hint,
      "Drain", "Never confirmed",
      "Light", "Never confirmed",
    ]

    expect not tab.screen().contains("Resting")
  })
}

test "it says so of a thing whose rest has ended, too" with scenarios, test_tabs {
  play(() => {
    cottage = cottage_with(four_things)
    three_skip(cottage, "Drain")
    expect cottage.preview() == ["Light", "Grill", "Tap"]

    go_to("04-01 09:00")
    tab = signed_in("ann").open_tab("/houses/{cottage.id}")
    expect tab.texts(css(preview_lines)) == [
      "Drain", "Never confirmed", unused_hint,
      "Light", "Never confirmed",
      "Grill", "Never confirmed",
    ]

    expect not tab.screen().contains("Resting")
  })
}
