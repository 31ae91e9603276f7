import tasks
import test_tabs { css }
import server/scenarios
import ./main { go_to, play }
import ./scenes/cottage { Cottage, add_house, cottage_with }
import ./scenes/samples { leaving, many_bookings }

fn booked(cottage: Cottage) -> List<StayDetails> {
  cottage.current_stays().map(stay => stay.details)
}

const with_repeats = "MAYA, 2027-03-10, 09:00, other@example.com\nNoor, 2027-03-14, , noor@example.com\n\nLee, Jr.\t2027-03-20\t10:00\nnoor, 2027-03-14"

test "a paste adds what's new, and leaves what's saved as it was" with scenarios {
  play(() => {
    cottage = cottage_with([])
    maya = cottage.add_stay(leaving("Maya", "2027-03-10", address: "maya@example.com"))
    expect cottage.paste(with_repeats) == :done(added: 2, skipped: 2)
    expect cottage.paste(with_repeats) == :done(added: 0, skipped: 4)
    expect cottage.stay("Maya") == maya
    expect booked(cottage) == [
      maya.details,
      leaving("Noor", "2027-03-14", "11:00", "noor@example.com"),
      leaving("Lee, Jr.", "2027-03-20", "10:00"),
    ]
  })
}

test "spaces, blank lines and a spreadsheet's empty columns are ignored" with scenarios {
  play(() => {
    cottage = cottage_with([])
    expect cottage.paste(" \n\t\t\r\n") == :done(added: 0, skipped: 0)
    text = " Ada\u{a0}\t 2027-03-02 \t\t\t\r\n\t\r\n\"Ben\",2027-03-03,08:15, BEN@example.com \r\nAda,2027-03-04"
    expect cottage.paste(text) == :done(added: 3, skipped: 0)
    expect booked(cottage) == [
      leaving("Ada", "2027-03-02"),
      leaving("\"Ben\"", "2027-03-03", "08:15", "ben@example.com"),
      leaving("Ada", "2027-03-04"),
    ]
  })
}

test "an hour may have one digit" with scenarios {
  play(() => {
    cottage = cottage_with([])
    expect cottage.paste("Ada, 2027-03-04, 9:30") == :done(added: 1, skipped: 0)
    expect booked(cottage) == [leaving("Ada", "2027-03-04", "09:30")]
  })
}

fn pasted_time(text: Str) -> time.TimeOfDay? {
  usual = time.TimeOfDay { hour: 11, minute: 0, second: 0, ms: 0 }
  details = lines_of("Ada, 2027-03-04, {text}")[0].details(usual) catch _ { return none }
  details.time
}

type Digit = Int where 0 <= it <= 9
type Part = Int where 0 <= it <= 70

test "one digit reads as two would, whatever follows it" (hour: Digit, minute: Part, second: Part) {
  (mm, ss) = (minute.zero_pad(2), second.zero_pad(2))
  expect (pasted_time("{hour}:{mm}") is not none) == (minute < 60)
  for rest in ["", mm, ":{minute}", ":{mm}", ":{mm}:{ss}", ":{mm}:{ss}.5", ":{mm} PM"] {
    expect pasted_time("{hour}{rest}") == pasted_time("0{hour}{rest}")
  }
}

test "a repeat is skipped whatever else it says, by the day at this house alone" with scenarios {
  play(() => {
    cottage = cottage_with([])
    cottage.set_time_zone(each("Pacific/Kiritimati", "Pacific/Pago_Pago"))
    for guest in [leaving(" Émile ", at: "00:00"), leaving("Noor", at: "23:59")] {
      _ = cottage.add_stay(guest)
    }

    _ = add_house(cottage.host).book("Olu", "2027-03-20")
    go_to("03-15 09:00")
    text = "éMILE, 2027-03-01\nNoor, 2027-03-01, noon\nOlu, 2027-03-20\nolu, 2027-03-20, , no, more"
    expect cottage.paste(text) == :done(added: 1, skipped: 3)
    expect booked(cottage) == [leaving("Olu", "2027-03-20")]
  })
}

test "one bad line of any kind stops the whole paste" with scenarios {
  play(() => {
    cottage = cottage_with([])
    mistakes: List<(Text, Text)> = [
      ("\t2027-03-10", "a name"),
      ("{"W".repeat(81)}, 2027-03-10", "a name"),
      ("Ben", "no such day"),
      ("Lee, Jr., 2027-03-10", "no such day"),
      ("Ben, 2027-03-10, 24:00", "no such time"),
      ("Ben, 2027-03-10, 9:3", "no such time"),
      ("Ben, 2027-03-10, 9:60", "no such time"),
      ("Ben, 2027-03-10, ben@example.com", "no such time"),
      ("Ben, 2027-03-10, , ben@", "malformed"),
      ("Ben, 2027-03-10, , ben@example.com, bo@example.com", "too many fields"),
      ("Ben, 2027-02-26, 09:00", "over 3 days ago"),
      ("Ben, 0000-01-01", "over 3 days ago"),
      ("Ben, 2030-03-02", "over 3 years away"),
      ("Ben, 9999-12-31", "over 3 years away"),
    ]

    for (line, reason) in mistakes {
      expect cottage.paste("Ada, 2027-03-10\n\n{line}\nCleo, 2027-03-10") is :refused([bad])
        and bad.number == 3
        and bad.reason.contains(reason)
    }

    expect booked(cottage).is_empty()
  })
}

test "200 of the longest bookings are added, and 201 of any are refused" with scenarios {
  play(() => {
    cottage = cottage_with([])
    expect cottage.paste(many_bookings(201)) fails e and e.message.contains("up to 200")
    expect booked(cottage).is_empty()
    address = "{"a".repeat(64)}@{"{"b".repeat(61)}.".repeat(3)}com"
    lines =
      List.filled_by(200, i => "{"🏠".repeat(77)}{i.zero_pad(3)}, 2030-03-01, 11:00, {address}")
    expect cottage.paste(lines.join("\n\n")) == :done(added: 200, skipped: 0)
    expect Set.of(cottage.current_stays().map(it => it.code)).size == 200
  })
}

test "two hosts who paste the same bookings at once add each of them once" with scenarios {
  play(() => {
    cottage = cottage_with([])
    hosts = [copy cottage.host, cottage.add_cohost("rui").0]
    simulate(only: [], () => {
      replies = tasks.map(hosts, host => cottage.as_host(host).paste(many_bookings(3)))
      expect replies.has(:done(added: 3, skipped: 0)) and replies.has(:done(added: 0, skipped: 3))
      expect booked(cottage).size == 3
    })
  })
}

// ## Through the page

const paste_field = "Up to 200 bookings, one per line"

test "the page shows each bad line, and keeps the text for correcting" with scenarios, test_tabs {
  play(() => {
    (cottage, since) = (cottage_with(["Drain"]), scenarios.checkpoint())
    tab = cottage.host.open_tab("/houses/{cottage.id}/guests")
    tab.click("Paste bookings")
    text = "Ada, 2027-03-01, 11:00, ada@example.com\nBen, 2027-02-30\n\nCleo, 2027-02-20\nDev, 2027-03-12, 11:00, dev-at-example"
    tab.type(paste_field, text)
    tab.click("Add bookings")
    expect tab.texts(css(".bad-lines p")) == [
      "Line 2: There's no such day. After the name, give one such as 2027-03-10.",
      "Line 4: That's over 3 days ago, so their form would be closed already.",
      "Line 5: That email address is malformed.",
    ]

    expect tab.value(paste_field) == text and booked(cottage).is_empty()
    scenarios.wait(2m)
    expect since.outgoing_calls("MAIL").is_empty()
    tab.type(paste_field, "")
    tab.paste(paste_field, many_bookings(201))
    tab.click("Add bookings")
    expect tab.is_visible("Paste up to 200 bookings at a time.")
      and tab.count(css(".bad-lines")) == 0

    tab.type(paste_field, with_repeats)
    tab.click("Add bookings")
    expect tab.is_visible("3 bookings added, 1 skipped.")
    expect tab.texts(css(".stay h3")) == ["MAYA", "Noor", "Lee, Jr."]
  })
}

test "the example that's shown can be pasted" with scenarios, test_tabs {
  play(() => {
    cottage = cottage_with([])
    tab = cottage.host.open_tab("/houses/{cottage.id}/guests")
    tab.click("Paste bookings")
    tab.type(paste_field, tab.texts(css(".message div")).join("\n"))
    tab.click("Add bookings")
    expect tab.is_visible("3 bookings added, 0 skipped.")
  })
}
