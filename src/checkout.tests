import calls { Edit, Seen }
import test_tabs { css, open_tab }
import server/scenarios { TestClient, anonymous, kill, move_clock, start }
import ../share/thing_details { ThingDetails }
import ./account { joined }
import ./houses { add_house }
import ./main { play }
import ./stays { add_stay, leaving }
import ./things { ListedThing, add_thing }

// Ann's house, for a scene to act on.
pub data Cottage { host: TestClient, id: Text }

pub fn cottage_with(names: [Str]) -> Cottage {
  host = joined("ann")
  id = add_house(host)
  for name in names { _ = add_thing(host, id, name) }
  Cottage { host, id }
}

pub fn Cottage.thing(self, name: Str) -> ListedThing {
  all_things = @host.send(Server.things.list(@id))
  all_things.first_where(it => it.details.name == name) else panic("it isn't listed")
}

// Returns the code of a guest who checks out at the house's next usual time.
pub fn Cottage.next_guest(self, name: Str) -> Text {
  day = @host.send(Server.stays.current(@id)).next_day
  add_stay(@host, @id, leaving(name, "{day}")).code
}

// Starts a guest's form, and returns what it asks about.
pub fn start_form(code: Str) -> List<Text> {
  anonymous().send(Server.checkout.start(code))
  anonymous().send(Server.checkout.page(code)).questions.map(question => question.name)
}

test "a guest sees nothing until they start, and then just three things" with scenarios, test_tabs {
  play(() => {
    cottage = cottage_with(["Drain", "Lamp", "Fridge", "Sauna"])
    tab = open_tab("/checkout/{cottage.next_guest("Maya")}")
    expect tab.is_visible("Thanks for staying, Maya") and tab.count(css(".question")) == 0
    tab.click("Show my questions")
    expect tab.texts(css(".question h2")) == ["Drain", "Lamp", "Fridge"]
    expect tab.received_text().contains("Fridge") and not tab.received_text().contains("Sauna")
  })
}

test "questions stay the same through edits, a new link and a restart" with scenarios {
  play(() => {
    cottage = cottage_with(["Drain", "Lamp", "Fridge", "Sauna"])
    (ann, house_id) = (copy cottage.host, copy cottage.id)
    maya = add_stay(ann, house_id, leaving("Maya"))
    expect start_form(maya.code) == ["Drain", "Lamp", "Fridge"]

    drain = cottage.thing("Drain")
    renamed = Edit.of(drain.details, ThingDetails { ..drain.details, name: "Sink" })
    _ = ann.send(Server.things.update(house_id, drain.id, renamed))
    ann.send(Server.things.set_paused(house_id, cottage.thing("Lamp").id, true))
    ann.send(Server.stays.replace_link(house_id, maya.id))
    kill()
    start([])

    expect start_form(maya.code) fails e and e.kind is :not_found
    new_code = copy ann.send(Server.stays.current(house_id)).stays[0].code
    expect start_form(new_code) == ["Drain", "Lamp", "Fridge"]
    expect start_form(cottage.next_guest("Noor")) == ["Sink", "Fridge", "Sauna"]
  })
}

test "once a guest has started, their stay and their things can't be removed" with scenarios {
  play(() => {
    cottage = cottage_with(["Drain"])
    (ann, house_id, drain) = (copy cottage.host, copy cottage.id, cottage.thing("Drain"))
    maya = add_stay(ann, house_id, leaving("Maya"))
    expect start_form(maya.code) == ["Drain"]

    expect ann.send(Server.stays.remove(house_id, maya.id, Seen.of(maya.details))) fails e
      and e.message.contains("has started")
    moved = Edit.of(maya.details, leaving("Maya", "2027-03-02"))
    expect ann.send(Server.stays.update(house_id, maya.id, moved)) fails e
      and e.message.contains("has started")
    expect ann.send(Server.things.delete(house_id, drain.id, Seen.of(drain.details))) fails e
      and e.message.contains("pause it instead")

    renamed = Edit.of(maya.details, leaving("Maia"))
    expect ann.send(Server.stays.update(house_id, maya.id, renamed)).guest_name == "Maia"
  })
}

test "a form can't be started too early or too late" with scenarios, test_tabs {
  play(() => {
    cottage = cottage_with(["Drain"])
    code = add_stay(cottage.host, cottage.id, leaving("Maya", "2027-03-05")).code
    tab = open_tab("/checkout/{code}")
    expect tab.texts(css("strong")) == ["Mar 4, 2027, 11:00 AM"]
    expect start_form(code) fails e and e.message == "Your form opens a day before you check out."

    move_clock(24h * 7 + 2h)
    tab.reload()
    expect tab.is_visible("This form has closed")
    expect start_form(code) fails e
      and e.message == "This form has closed. Please message your host."
  })
}

test "a guest at a house with nothing listed is told so, and can come back" with scenarios {
  play(() => {
    cottage = cottage_with([])
    code = cottage.next_guest("Maya")
    expect start_form(code) fails e and e.message.contains("nothing to ask")
    _ = add_thing(cottage.host, cottage.id, "Drain")
    expect start_form(code) == ["Drain"]
  })
}

test "a host can't start a form at their own house, but can at another's"
    with scenarios, test_tabs {
  play(() => {
    cottage = cottage_with(["Drain"])
    code = cottage.next_guest("Bo")
    expect cottage.host.open_tab("/checkout/{code}").is_disabled("Show my questions")
    expect cottage.host.send(Server.checkout.start(code)) fails e and e.kind is :forbidden
    joined("bo").send(Server.checkout.start(code))
  })
}

test "a wrong link says what to do" with scenarios, test_tabs {
  play(() => {
    expect open_tab("/checkout/wrong")
      .is_visible("This link doesn't work. Ask your host for a new one.")
  })
}
