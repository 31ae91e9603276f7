// These tests break each rule on purpose. The mutations never do, so nothing else would notice if a
// rule were weakened or removed.
import server/private_rows { Private }
import server/saved_state
import ./houses { house_named }
import ./state { House }
import ./stay { Guest, Stay }
import ./thing { on_day, thing_with }

// Ann owns the house "dune", which has a drain.
fn sample_state() -> State {
  var sample = State {}
  sample.houses.insert("dune", house_of("ann"))
  sample.things.insert(("dune", "drain"), thing_with())
  sample
}

fn house_of(owner_id: Str, name: Str = "Dune Cottage") -> House {
  House { details: house_named(name), owner_id }
}

// Returns the name of the first rule that this edit breaks, or "" if it's allowed.
fn broken_by(user_id: Str, make_edit: fn(edit State)) -> Text {
  before = sample_state()
  var after = copy before, tx = saved_state.fake_tx(user_id, Moment.epoch())
  make_edit(edit after)
  saved_state.run_rules(before, after, edit tx)
  if tx.broken_rule is some(rule) { "{rule.text()}" } else { "" }
}

test "people set only their own names" {
  expect broken_by("ann", db => db.names.put("ann", "Ann")) == ""
  expect broken_by("bo", db => db.names.put("ann", "Ann")) == "people set only their own names"
}

test "only its hosts change a house" {
  rule = "only its hosts change a house"
  expect broken_by("ann", db => db.houses.put("dune", house_of("ann", "The Hut"))) == ""
  expect broken_by("bo", db => db.houses.put("hut", house_of("bo"))) == ""
  expect broken_by("bo", db => db.houses.put("hut", house_of("ann"))) == rule
  expect broken_by("bo", db => db.houses.put("dune", house_of("ann", "The Hut"))) == rule
  expect broken_by(each("ann", "bo"), db => db.houses.put("dune", house_of("bo"))) == rule
  expect broken_by("bo", db => db.houses.remove("dune")) == rule
}

test "only its hosts change a house's list" {
  rule = "only its hosts change a house's list"
  edited = each(thing_with(every_days: 7), Thing { ..thing_with(), is_paused: true })
  id = each("drain", "lamp")
  expect broken_by("ann", db => db.things.put(("dune", id), edited)) == ""
  expect broken_by(each("bo", ""), db => db.things.put(("dune", id), edited)) == rule
  expect broken_by("bo", db => db.things.remove(("dune", "drain"))) == rule
}

test "only its hosts change a house's guests" {
  rule = "only its hosts change a house's guests"
  (stay, guest) = (Stay { leaves_at: on_day(5) }, Private("dune", Guest { name: "Eve", code: "c" }))
  expect broken_by("ann", db => db.stays.put(("dune", "eve"), stay)) == ""
  expect broken_by("ann", db => db.guests.put(("dune", "eve"), guest)) == ""
  expect broken_by(each("bo", ""), db => db.stays.put(("dune", "eve"), stay)) == rule
  expect broken_by(each("bo", ""), db => db.guests.put(("dune", "eve"), guest)) == rule
}
