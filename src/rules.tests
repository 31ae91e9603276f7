// These tests break each rule on purpose. The mutations never do, so nothing else would notice if a
// rule were weakened or removed.
import sha256
import server/private_rows { Private }
import server/saved_state
import ../share/thing_details { Verdict }
import ./flag { Flag }
import ./mailing { Mailing }
import ./state { House, Invitation }
import ./stay { Answer, Form, Guest, Question, Stay }
import ./thing { Condition, Repair }
import ./scenes/samples { house_named, on_day, thing_with }

const drain: (Text, Text) = ("dune", "drain")
const maya: (Text, Text) = ("dune", "maya")
const noor: (Text, Text) = ("dune", "noor")

// Ann owns the house "dune", which has a drain. It's day 10, when Maya and Noor both check out.
// Maya started her form on day 9, and Noor hasn't started. Each one's code is her stay's id.
fn sample_state() -> State {
  var sample = State {}
  sample.houses.insert("dune", house_of("ann"))
  sample.things.insert(drain, thing_with())
  sample.stays.insert(maya, started_stay(sample, on_day(9), code: "maya"))
  sample.stays.insert(noor, Stay { leaves_at: on_day(10) })
  for key in [maya, noor] { sample.guests.insert(key, guest_with(code: key.1)) }
  sample
}

fn with_drain(condition: Condition, confirmed: Int? = none) -> State {
  var sample = sample_state()
  sample.things.put(drain, thing_with(confirmed: confirmed, condition: condition))
  sample
}

fn guest_with(code: Str) -> Private<Guest> { Private("dune", Guest { name: "Guest", code }) }

fn started_stay(
  db: State,
  started_at: Moment,
  leaves_at: Moment = on_day(10),
  code: Str? = "noor",
) -> Stay {
  questions = queue.questions_for(db, "dune", leaves_at, started_at)
  Stay { leaves_at, form: Form { started_at, questions, link: code.map(it => sha256.sha256(it)) } }
}

fn house_of(owner_id: Str, name: Str = "Dune Cottage") -> House {
  House { details: house_named(name), owner_id }
}

// Saves an answer about the drain, and leaves the drain as `outcome`, with none of the usual
// checks.
fn force_answer(
  edit db: State,
  verdict: Verdict,
  outcome: Thing,
  stay_id: Str = "maya",
  at: Moment = on_day(10),
  code: Str? = "maya",
) {
  link = code.map(it => sha256.sha256(it))
  db.answers.put(("dune", "drain", stay_id), Answer { verdict, note: "", at, link })
  db.things.put(drain, outcome)
}

// Returns the name of the first rule that this edit breaks, or "" if it's allowed. Many edits break
// several, so these tests depend on the order in `State.rules`.
fn broken_by(
  user_id: Str,
  before: State = sample_state(),
  now: Moment = on_day(10),
  make_edit: fn(edit State),
) -> Text {
  var after = copy before, tx = saved_state.fake_tx(user_id, now)
  make_edit(edit after)
  saved_state.run_rules(before, after, edit tx)
  if tx.broken_rule is some(rule) { "{rule.text()}" } else { "" }
}

// ## What hosts may change

test "people set only their own names" {
  expect broken_by("ann", db => db.names.put("ann", "Ann")) == ""
  expect broken_by("bo", db => db.names.put("ann", "Ann")) == "people set only their own names"
}

test "only its hosts change a house" {
  rule = "only its hosts change a house"
  expect broken_by("ann", db => db.houses.put("dune", house_of("ann", "The Hut"))) == ""
  expect broken_by("bo", db => db.houses.put("hut", house_of("bo"))) == ""
  expect broken_by("bo", db => db.houses.put("hut", house_of("ann"))) == rule
  expect broken_by("bo", db => db.houses.put("dune", house_of("ann", "The Hut"))) == rule
  expect broken_by(each("ann", "bo"), db => db.houses.put("dune", house_of("bo"))) == rule
  expect broken_by("bo", db => db.houses.remove("dune")) == rule
}

test "a co-host joins by the owner's invitation, and leaves or is removed by the owner" {
  rule = "a co-host joins by the owner's invitation, and leaves or is removed by the owner"
  invitation = Invitation { code_hash: [0; 32], expires_at: on_day(17) }
  var before = sample_state()
  before.cohosts.put(("dune", "rui"), on_day(1))
  expect broken_by("ann", before, db => db.invitations.put("dune", invitation)) == ""
  expect broken_by("rui", before, db => db.invitations.put("dune", invitation)) == rule
  expect broken_by(each("ann", "rui"), before, db => db.cohosts.remove(("dune", "rui"))) == ""
  expect broken_by("bo", before, db => db.cohosts.remove(("dune", "rui"))) == rule
  expect broken_by("bo", before, admit_bo) == rule

  before.invitations.put("dune", invitation)
  expect broken_by("bo", before, admit_bo) == ""
  expect broken_by("rui", before, admit_bo) == rule
  expect broken_by("bo", before, on_day(17), admit_bo) == rule
  expect broken_by("bo", before, db => db.cohosts.put(("dune", "bo"), on_day(10))) == rule
}

test "an invitation lasts a week, and only the owner withdraws it" {
  rule = "a co-host joins by the owner's invitation, and leaves or is removed by the owner"
  invitation = Invitation { code_hash: [0; 32], expires_at: on_day(each(16, 18)) }
  expect broken_by("ann", db => db.invitations.put("dune", invitation)) == rule

  var before = sample_state()
  before.cohosts.put(("dune", "rui"), on_day(1))
  before.invitations.put("dune", invitation)
  expect broken_by("ann", before, db => db.invitations.remove("dune")) == ""
  expect broken_by(each("rui", "bo", ""), before, db => db.invitations.remove("dune")) == rule
}

fn admit_bo(edit db: State) {
  db.invitations.remove("dune")
  db.cohosts.put(("dune", "bo"), on_day(10))
}

test "only its hosts change a house's list" {
  rule = "only its hosts change a house's list"
  edited = each(thing_with(every_days: 7), Thing { ..thing_with(), is_paused: true })
  id = each("drain", "lamp")
  now = edited.listed_at
  expect broken_by("ann", now: now, db => db.things.put(("dune", id), edited)) == ""
  expect broken_by(each("bo", ""), now: now, db => db.things.put(("dune", id), edited)) == rule
  expect broken_by("bo", db => db.things.remove(drain)) == rule
}

test "only its hosts change a house's guests" {
  rule = "only its hosts change a house's guests"
  (stay, guest) = (Stay { leaves_at: on_day(5) }, Private("dune", Guest { name: "Eve", code: "c" }))
  expect broken_by("ann", db => db.stays.put(noor, stay)) == ""
  expect broken_by("ann", db => db.guests.put(noor, guest)) == ""
  expect broken_by(each("bo", ""), db => db.stays.put(noor, stay)) == rule
  expect broken_by(each("bo", ""), db => db.guests.put(noor, guest)) == rule
  expect broken_by(each("bo", ""), db => db.stays.put(("dune", "eve"), stay)) == rule
  expect broken_by(each("bo", ""), db => db.guests.put(("dune", "eve"), guest)) == rule
}

test "a new time zone keeps the hour of each guest who is still to start, and moves no other" {
  rule = "a new time zone keeps the hour of each guest who is still to start, and moves no other"
  expect broken_by("ann", db => force_tokyo(edit db, noor_leaves_at: on_day(10) - 9h)) == ""
  wrong = on_day(10) + each(0h, 9h)
  expect broken_by("ann", db => force_tokyo(edit db, noor_leaves_at: wrong)) == rule

  closed = on_day(13)
  expect broken_by("ann", now: closed, db => force_tokyo(edit db, noor_leaves_at: on_day(10))) == ""
  expect broken_by("ann", now: closed, db => force_tokyo(edit db, noor_leaves_at: on_day(10) - 9h))
    == rule
  expect broken_by("ann", db => {
    force_tokyo(edit db, noor_leaves_at: on_day(10) - 9h)
    _ = db.stays.update(maya, stay => { stay.leaves_at -= 9h })
  }) == rule
}

fn force_tokyo(edit db: State, noor_leaves_at: Moment) {
  db.houses.put("dune", House {
    details: house_named("Dune Cottage", "Asia/Tokyo"),
    owner_id: "ann",
  })

  db.stays.put(noor, Stay { leaves_at: noor_leaves_at })
}

// ## Guests' forms and links

test "a guest starts while their form is open, and gets what's next in line" {
  rule = "a guest starts while their form is open, and gets what's next in line"
  now = on_day(10)
  expect broken_by("", db => db.stays.put(noor, started_stay(db, now))) == ""
  expect broken_by("ann", db => db.stays.put(noor, started_stay(db, now))) == rule
  expect broken_by("", db => db.stays.put(noor, started_stay(db, on_day(11)))) == rule

  shut = on_day(each(8, 13))
  expect broken_by("", now: shut, db => db.stays.put(noor, started_stay(db, shut))) == rule

  unasked = Stay { leaves_at: now, form: Form { started_at: now, questions: [] } }
  expect broken_by("", db => db.stays.put(noor, unasked)) == rule
}

test "a form can't have things out of turn, in other words or from another house" {
  rule = "a guest starts while their form is open, and gets what's next in line"
  var before = sample_state()
  before.things.put(("hut", "bell"), thing_with())
  before.things.put(("dune", "lamp"), thing_with(condition: :repaired(on_day(10) - 1ms)))
  for id in ["fridge", "oven"] { before.things.put(("dune", id), thing_with()) }

  expect broken_by("", before, db => force_start(edit db, ["lamp", "drain", "fridge"])) == ""
  wrong: List<List<Text>> = [
    ["drain", "lamp", "fridge"],
    ["lamp", "drain", "oven"],
    ["lamp", "bell", "drain"],
    ["lamp", "drain"],
    ["lamp", "drain", "fridge", "oven"],
  ]

  for ids in wrong {
    expect broken_by("", before, db => force_start(edit db, ids)) == rule
  }

  expect broken_by("", before, db => force_start(edit db, ["lamp", "drain", "fridge"], "Tap"))
    == rule
}

test "a form can't have a resting thing out of turn, or pass over one whose rest has ended" {
  rule = "a guest starts while their form is open, and gets what's next in line"
  var before = sample_state()
  before.things.put(("dune", "lamp"), thing_with())
  has_ended = each(false, true)
  at = on_day(10) - 720h + if has_ended { 0ms } else { 1ms }
  for stay_id in ["a", "b", "c"] {
    before.answers.put(("dune", "drain", stay_id), Answer { verdict: :unused, note: "", at })
  }

  expect broken_by("", before, db => force_start(edit db, ["drain", "lamp"]))
    == if has_ended { "" } else { rule }
  expect broken_by("", before, db => force_start(edit db, ["lamp", "drain"]))
    == if has_ended { rule } else { "" }
}

test "a form has the flagged thing after a repair, and before the rest" {
  rule = "a guest starts while their form is open, and gets what's next in line"
  var before = sample_state()
  before.things.put(("dune", "lamp"), thing_with(condition: :repaired(on_day(9))))
  for id in ["fridge", "oven"] { before.things.put(("dune", id), thing_with()) }
  before.flags.put("dune", flag_on("oven"))

  expect broken_by("", before, db => force_start(edit db, ["lamp", "oven", "drain"])) == ""
  for ids in [["oven", "lamp", "drain"], ["lamp", "drain", "oven"], ["lamp", "drain", "fridge"]] {
    expect broken_by("", before, db => force_start(edit db, ids.map(id => Text(id)))) == rule
  }
}

fn force_start(edit db: State, thing_ids: [Text], name: Str = "Shower drain") {
  questions = thing_ids.map(thing_id => Question { thing_id, name, room: "", hint: "" })
  form = Form { started_at: on_day(10), questions, link: sha256.sha256("noor") }
  db.stays.put(noor, Stay { leaves_at: on_day(10), form })
}

test "a guest's questions never change" {
  rule = "a guest's questions never change"
  emptied = Stay { leaves_at: on_day(10), form: Form { started_at: on_day(9), questions: [] } }
  expect broken_by(each("ann", ""), db => db.stays.put(maya, emptied)) == rule
  expect broken_by("ann", db => db.stays.put(maya, started_stay(db, on_day(9), on_day(11)))) == rule
  expect broken_by("ann", db => db.stays.remove(maya)) == rule
}

test "a guest answers only their own questions, once, while their form is open" {
  rule = "a guest answers only their own questions, once, while their form is open"
  same = thing_with()
  expect broken_by("", db => force_answer(edit db, :unused, same)) == ""
  expect broken_by("ann", db => force_answer(edit db, :unused, same)) == rule
  expect broken_by("", db => force_answer(edit db, :unused, same, stay_id: "noor")) == rule
  expect broken_by("", now: on_day(13), db => force_answer(edit db, :unused, same, at: on_day(13)))
    == rule

  var before = sample_state()
  before.things.put(("dune", "lamp"), same)
  force_answer(edit before, :unused, same)
  answer = Answer { verdict: :fine, note: "", at: on_day(10) }
  expect broken_by(
    "",
    before,
    db => db.answers.put(("dune", each("lamp", "drain"), "maya"), answer),
  ) == rule
  expect broken_by("ann", before, db => db.answers.remove(("dune", "drain", "maya"))) == rule
}

test "a form is only started or answered by its guest's current link" {
  rule = "a form is only started or answered by its guest's current link"
  var before = sample_state()
  before.guests.put(maya, guest_with(code: "maya's new"))
  before.guests.put(noor, guest_with(code: "noor's new"))
  before.guests.put(("hut", "maya"), guest_with(code: "maya at the hut"))

  codes: List<Text?> = [
    none, "made up", "maya", "noor", "maya at the hut", "maya's new", "noor's new",
  ]
  for code in codes {
    expect broken_by("", before, db => db.stays.put(noor, started_stay(db, on_day(10), code: code)))
      == if code == "noor's new" { "" } else { rule }
    expect broken_by("", before, db => force_answer(edit db, :unused, thing_with(), code: code))
      == if code == "maya's new" { "" } else { rule }
  }
}

// ## Faults and repairs

test "faulty marks a thing unless it's out of date, and didn't use it changes nothing" {
  rule = "faulty marks a thing unless it's out of date, and didn't use it changes nothing"
  marked = thing_with(condition: :faulty("maya"))
  expect broken_by("", db => force_answer(edit db, :faulty, marked)) == ""
  expect broken_by("", db => force_answer(edit db, :faulty, thing_with())) == rule
  expect broken_by(
    "",
    db => force_answer(edit db, :unused, each(marked, thing_with(confirmed: 10))),
  ) == rule
}

test "an answer is saved as out of date just when it is, and then leaves the thing as it was" {
  rule = "faulty marks a thing unless it's out of date, and didn't use it changes nothing"
  (repair_day, says_so, marks) = (each(9, 10), each(false, true), each(false, true))
  var before = with_drain(:repaired(on_day(repair_day)))
  force_repair_row(edit before, day: repair_day)
  outcome =
    thing_with(condition: if marks { :faulty("maya") } else { :repaired(on_day(repair_day)) })
  is_right = says_so == (repair_day == 10) and marks != says_so
  expect broken_by("", before, db => {
    force_answer(edit db, :faulty, outcome)
    _ = db.answers.update(("dune", "drain", "maya"), answer => { answer.is_out_of_date = says_so })
  }) == if is_right { "" } else { rule }
}

test "only a guest's answer marks a thing as faulty" {
  marked = thing_with(condition: :faulty("maya"))
  expect broken_by(each("ann", ""), db => db.things.put(drain, marked))
    == "only a guest's answer marks a thing as faulty"
}

test "an old report can't undo a repair" {
  (marked, repaired) =
    (thing_with(condition: :faulty("maya")), thing_with(condition: :repaired(on_day(10))))
  var before = sample_state()
  force_answer(edit before, :faulty, repaired)
  expect broken_by(each("ann", ""), before, db => db.things.put(drain, marked))
    == "only a guest's answer marks a thing as faulty"
}

test "a guest who had left before a repair can't undo it" {
  conditions = [Condition.repaired(on_day(10)), :sound, :faulty("eve")]
  marked = thing_with(condition: :faulty("maya"))
  for day in [9, 10, 11] {
    var before = with_drain(each(conditions))
    force_repair_row(edit before, day: day)
    force_repair_row(edit before, id: "2", day: 1)
    force_repair_row(edit before, thing_id: "lamp", day: 11)
    var after = copy before
    force_answer(edit after, :faulty, marked)
    expect repairs_outlast_earlier_guests(before, after) == (day == 9)
  }
}

fn force_repair(edit db: State, host_id: Str, at: Moment = on_day(10)) {
  db.things.put(drain, thing_with(condition: :repaired(at)))
  db.repairs.put(("dune", "drain", "1"), Repair { host_id, note: "", at })
}

fn force_repair_row(edit db: State, thing_id: Str = "drain", id: Str = "1", day: Int = 10) {
  db.repairs.put(("dune", thing_id, id), Repair { host_id: "ann", note: "", at: on_day(day) })
}

test "only a host records a repair, of a faulty thing, and it's kept" {
  rule = "only a host records a repair, of a faulty thing, and it's kept"
  broken = with_drain(:faulty("maya"))
  expect broken_by("ann", broken, db => force_repair(edit db, "ann")) == ""
  expect broken_by("bo", broken, db => force_repair(edit db, each("ann", "bo"))) == rule
  expect broken_by("ann", broken, db => force_repair(edit db, "ann", at: on_day(1))) == rule
  expect broken_by("ann", db => force_repair(edit db, "ann")) == rule

  unrecorded = thing_with(condition: :repaired(on_day(10)))
  expect broken_by(each("ann", ""), broken, db => db.things.put(drain, unrecorded)) == rule

  var mended = sample_state()
  force_repair(edit mended, "ann")
  expect broken_by("ann", mended, db => db.repairs.remove(("dune", "drain", "1"))) == rule
}

test "a repair is saved once, with today's date, and only with the fault that it mends" {
  rule = "only a host records a repair, of a faulty thing, and it's kept"
  for condition in [Condition.sound, :faulty("maya"), :repaired(on_day(9)), :repaired(on_day(10))] {
    expect broken_by("ann", with_drain(condition), db => force_repair_row(edit db)) == rule
  }

  for (thing_id, id, day) in [("no-such-thing", "1", 10), ("drain", "2", 10), ("drain", "1", 9)] {
    expect broken_by("ann", with_drain(:faulty("maya")), db => {
      force_repair(edit db, "ann")
      force_repair_row(edit db, thing_id: thing_id, id: id, day: day)
    }) == rule
  }
}

test "a repair goes to the next guest, or only waits for other repairs" {
  rule = "a repair goes to the next guest, or only waits for other repairs"
  var before = with_drain(:faulty("maya"))
  others = each(Condition.sound, Condition.repaired(on_day(9)))
  for id in ["fridge", "lamp", "oven"] {
    before.things.put(("dune", id), thing_with(condition: others))
  }

  expect broken_by("ann", before, db => force_repair(edit db, "ann")) == ""
  before.things.put(("dune", "oven"), thing_with())
  expect broken_by("ann", before, db => {
    force_repair(edit db, "ann")
    _ = db.things.update(drain, thing => { thing.is_paused = true })
  }) == rule
}

test "a fault clears only after a repair, when a later guest finds it fine" {
  rule = "a fault clears only after a repair, when a later guest finds it fine"
  (cleared, repaired) = (thing_with(confirmed: 10), with_drain(:repaired(on_day(8))))
  expect broken_by("", repaired, db => force_answer(edit db, :fine, cleared)) == ""

  too_soon = with_drain(each(Condition.faulty("eve"), Condition.repaired(on_day(9))))
  expect broken_by("", too_soon, db => force_answer(edit db, :fine, cleared)) == rule

  var had_left = copy repaired
  had_left.stays.put(maya, started_stay(had_left, on_day(9), leaves_at: on_day(8)))
  expect broken_by("", had_left, db => force_answer(edit db, :fine, cleared)) == rule

  for before in [repaired, too_soon] {
    expect broken_by("ann", before, db => db.things.put(drain, thing_with())) == rule
    expect broken_by("ann", before, db => db.things.remove(drain)) == rule
  }
}

// ## Dates

test "only an answer of fine refreshes a thing's date" {
  rule = "only an answer of fine refreshes a thing's date"
  fresh = thing_with(confirmed: 10)
  expect broken_by("", db => force_answer(edit db, :fine, fresh)) == ""
  expect broken_by("ann", db => db.things.put(("dune", each("drain", "lamp")), fresh)) == rule
  expect broken_by("", db => force_answer(edit db, :faulty, Thing {
    ..fresh,
    condition: :faulty("maya"),
  })) == rule

  var before = sample_state()
  before.things.put(("dune", "lamp"), thing_with())
  expect broken_by("", before, db => {
    force_answer(edit db, :fine, fresh)
    db.things.put(("dune", "lamp"), fresh)
  }) == rule
}

// Returns the rule that's broken if Maya answers fine on this day, leaving the drain as `outcome`.
fn broken_by_fine(before: State, day: Int, outcome: Thing) -> Text {
  broken_by("", before, on_day(day), db => force_answer(edit db, :fine, outcome, at: on_day(day)))
}

test "a date never moves back, past now or its guest's checkout, or while there's a fault" {
  rule = "a date never moves back, past now or its guest's checkout, or while there's a fault"
  expect broken_by_fine(sample_state(), 9, thing_with(confirmed: 10)) == rule
  expect broken_by_fine(sample_state(), 12, thing_with(confirmed: each(11, 12))) == rule

  newer = with_drain(:sound, confirmed: 11)
  expect broken_by_fine(newer, 12, each(thing_with(confirmed: 10), thing_with())) == rule

  condition = each(Condition.faulty("eve"), Condition.repaired(on_day(8)))
  expect broken_by_fine(with_drain(condition), 10, thing_with(confirmed: 10, condition: condition))
    == rule
}

test "fine confirms a sound thing, or a repair for a later guest, and does nothing else" {
  rule = "fine confirms a sound thing, or a repair for a later guest, and does nothing else"
  for before in [sample_state(), with_drain(:repaired(on_day(8)))] {
    expect broken_by_fine(before, 9, thing_with(confirmed: 9)) == ""
    expect broken_by_fine(before, 12, thing_with(confirmed: 10)) == ""
    expect broken_by_fine(before, 10, thing_with(confirmed: 9)) == rule
    expect broken_by_fine(before, 10, thing_with()) == rule
    expect broken_by_fine(before, 10, before.things.get(drain) else panic("it's listed")) == rule
  }

  expect broken_by_fine(with_drain(:sound, confirmed: 11), 12, thing_with(confirmed: 11)) == ""
  for condition in [Condition.faulty("eve"), Condition.repaired(on_day(9))] {
    expect broken_by_fine(with_drain(condition), 10, thing_with(condition: condition)) == ""
  }
}

// ## Things on the list

test "a thing keeps the date when it was listed" {
  rule = "a thing keeps the date when it was listed"
  listed_today = Thing { ..thing_with(), listed_at: on_day(10) }
  expect broken_by("ann", db => db.things.put(("dune", "lamp"), listed_today)) == ""
  expect broken_by("ann", db => db.things.put(("dune", "lamp"), thing_with())) == rule
  expect broken_by("ann", db => db.things.put(drain, listed_today)) == rule
}

test "a thing that a guest was asked about is kept" {
  var before = sample_state()
  before.things.put(("dune", "lamp"), thing_with())
  expect broken_by("ann", before, db => db.things.remove(("dune", "lamp"))) == ""
  expect broken_by("ann", before, db => db.things.remove(drain))
    == "a thing that a guest was asked about is kept"
}

// ## Mail to guests

test "only a guest's current link stops their mail, and that lasts as long as their stay" {
  rule = "only a guest's current link stops their mail, and that lasts as long as their stay"
  stop: (Text, Text, [u8; 32]) = ("dune", "noor", [7; 32])
  expect broken_by("", db => db.stops.put(stop, sha256.sha256("noor"))) == ""
  expect broken_by(each("", "ann"), db => db.stops.put(stop, sha256.sha256("maya"))) == rule

  var before = sample_state()
  before.stops.put(stop, sha256.sha256("noor"))
  expect broken_by("ann", before, db => db.stops.remove(stop)) == rule
  expect "" == broken_by("ann", before, db => {
    db.stops.remove(stop)
    db.stays.remove(noor)
    db.guests.remove(noor)
  })
}

test "a stay's reminder is never forgotten" {
  (rule, reminded) = ("a stay's reminder is never forgotten", Mailing { was_reminded: true })
  expect broken_by("", db => db.mailings.put(noor, reminded)) == ""
  var before = sample_state()
  before.mailings.put(noor, reminded)
  expect broken_by(each("", "ann"), before, db => db.mailings.put(noor, Mailing {})) == rule
  expect broken_by(each("", "ann"), before, db => db.mailings.remove(noor)) == rule
}

// ## The flag

fn flag_on(thing_id: Str, day: Int = 10) -> Flag { Flag { thing_id, at: on_day(day) } }

fn with_flagged_drain(day: Int) -> State {
  var sample = sample_state()
  sample.flags.put("dune", flag_on("drain", day: day))
  sample
}

test "only its hosts flag a house's things, and a flag keeps its time" {
  rule = "only its hosts flag a house's things, and a flag keeps its time"
  expect broken_by("ann", db => db.flags.put("dune", flag_on("drain"))) == ""
  expect broken_by(each("bo", ""), db => db.flags.put("dune", flag_on("drain"))) == rule
  expect broken_by("ann", db => db.flags.put("dune", flag_on("drain", day: each(9, 11)))) == rule

  var before = with_flagged_drain(9)
  before.things.put(("dune", "lamp"), thing_with())
  expect broken_by("ann", before, db => db.flags.put("dune", flag_on("lamp"))) == ""
  expect broken_by("bo", before, db => db.flags.put("dune", flag_on("lamp"))) == rule
  expect broken_by("ann", before, db => db.flags.put("dune", flag_on("drain"))) == rule
}

test "a later date takes a flag off, and otherwise only a fault or a host does" {
  rule = "a later date takes a flag off, and otherwise only a fault or a host does"
  expect broken_by("ann", with_flagged_drain(9), db => db.flags.remove("dune")) == ""
  expect broken_by(each("bo", ""), with_flagged_drain(9), db => db.flags.remove("dune")) == rule

  for (day, verdict, outcome, comes_off) in [
    (9, Verdict.fine, thing_with(confirmed: 10), true),
    (10, Verdict.fine, thing_with(confirmed: 10), false),
    (9, Verdict.unused, thing_with(), false),
    (9, Verdict.faulty, thing_with(condition: :faulty("maya")), true),
  ] {
    expect broken_by("", with_flagged_drain(day), db => {
      force_answer(edit db, verdict, outcome)
      db.flags.remove("dune")
    }) == if comes_off { "" } else { rule }
  }

  expect broken_by_fine(with_flagged_drain(9), 10, thing_with(confirmed: 10)) == rule
  expect broken_by_fine(with_flagged_drain(10), 10, thing_with(confirmed: 10)) == ""
}

// ## Invariants, which a new release also checks as it starts

test "each stay has its guest, who is private to its house" {
  rule = "each stay has its guest, who is private to its house"
  (eve, stay): ((Text, Text), Stay) = (("dune", "eve"), Stay { leaves_at: on_day(5) })
  expect broken_by("ann", db => {
    db.stays.put(eve, stay)
    db.guests.put(eve, guest_with(code: "eve"))
  }) == ""

  expect broken_by("ann", db => db.stays.put(eve, stay)) == rule
  expect broken_by("ann", db => db.guests.put(eve, guest_with(code: "eve"))) == rule
  expect broken_by("ann", db => db.stays.remove(noor)) == rule
  expect broken_by("ann", db => db.guests.remove(noor)) == rule
  misfiled = Private("hut", Guest { name: "Noor", code: "noor" })
  expect broken_by("ann", db => db.guests.put(noor, misfiled)) == rule
}

test "a flagged thing is on the list, in use and has no open fault" {
  rule = "a flagged thing is on the list, in use and has no open fault"
  paused = Thing { ..thing_with(), is_paused: true }
  var before = sample_state()
  before.things.put(("dune", "paused"), paused)
  before.things.put(("dune", "faulty"), thing_with(condition: :faulty("maya")))
  before.things.put(("dune", "repaired"), thing_with(condition: :repaired(on_day(9))))
  before.things.put(("hut", "bell"), thing_with())
  for id in ["paused", "faulty", "repaired", "bell"] {
    expect broken_by("ann", before, db => db.flags.put("dune", flag_on(id))) == rule
  }

  before.things.put(("dune", "lamp"), thing_with())
  before.flags.put("dune", flag_on("lamp"))
  expect broken_by("ann", before, db => db.things.put(("dune", "lamp"), paused)) == rule
  expect broken_by("ann", before, db => db.things.remove(("dune", "lamp"))) == rule
  marked = thing_with(condition: :faulty("maya"))
  expect broken_by("", with_flagged_drain(9), db => force_answer(edit db, :faulty, marked)) == rule
}
