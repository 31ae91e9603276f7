import ./thing { Condition }
import ./scenes/samples { on_day, thing_with }

// Each thing's id is its position, so the result reads as positions in `things`.
// `rests` has the day on which each one's rest ends.
fn asked(
  things: [Thing],
  leaves: Int = 100,
  rests: [Int?] = [],
  flagged: Int? = none,
) -> List<Text> {
  candidates = List.filled_by(things.size, i => Candidate {
    id: "{i}",
    thing: things[i],
    is_flagged: flagged == i,
    is_often_unused: false,
    rests_until: if rests.is_empty() { none } else { rests[i].map(on_day) },
  })

  next_up(candidates, on_day(leaves)).map(candidate => candidate.id)
}

test "the earliest due dates are asked, and not the oldest looks or the shortest intervals" {
  things = [
    thing_with(every_days: 365, confirmed: 1),  // due on day 366
    thing_with(every_days: 7, confirmed: 90),   // 97
    thing_with(every_days: 60, confirmed: 20),  // 80
    thing_with(every_days: 30, confirmed: 40),  // 70
    thing_with(every_days: 90),                 // 0
  ]

  expect asked(things) == ["4", "3", "2"]
}

test "things that aren't due yet make up the three" {
  things = [thing_with(confirmed: 99), thing_with(confirmed: 98), thing_with(confirmed: 1)]
  expect asked(things) == ["2", "1", "0"]
}

test "ties go to the thing that was listed first" {
  expect asked(List.filled(5, thing_with())) == ["0", "1", "2"]
}

test "repairs come before anything that's overdue, the earliest first" {
  things = [
    thing_with(),
    thing_with(confirmed: 95, condition: :repaired(on_day(99))),
    thing_with(confirmed: 96, condition: :repaired(on_day(98))),
    thing_with(),
  ]

  expect asked(things) == ["2", "1", "0"]
}

test "a fault that this guest couldn't clear goes last" {
  broken = thing_with(condition: each(Condition.faulty("stay"), Condition.repaired(on_day(101))))
  fresh = thing_with(confirmed: 99)
  expect asked([broken, fresh, fresh, fresh]) == ["1", "2", "3"]
  expect asked([broken, fresh]) == ["1", "0"]
}

test "a paused thing isn't asked, even if that leaves nothing" {
  paused = Thing { ..thing_with(), is_paused: true }
  expect asked([paused, thing_with()]) == ["1"]
  expect asked([paused]).is_empty() and asked([]).is_empty()
}

test "a resting thing comes after one that isn't due, and before a known fault" {
  broken = thing_with(condition: each(Condition.faulty("stay"), Condition.repaired(on_day(101))))
  things = [broken, thing_with(), thing_with(every_days: 365, confirmed: 99)]
  expect asked(things, rests: [none, 110, none]) == ["2", "1", "0"]
}

test "resting things go by when their rests end, and not by when they're due" {
  things = [thing_with(), thing_with(confirmed: 50), thing_with(confirmed: 40)]
  expect asked(things, rests: [111, 110, 110]) == ["1", "2", "0"]
}

test "a flagged thing comes first and only once, even if it's fresh or resting" {
  things = [thing_with(), thing_with(), thing_with(), thing_with(confirmed: 99)]
  expect asked(things, flagged: 3) == ["3", "0", "1"]
  expect asked(things, flagged: 1) == ["1", "0", "2"]
  expect asked(things, rests: [none, none, none, 110], flagged: 3) == ["3", "0", "1"]
}

test "a flagged thing only waits for the repairs that this guest could check" {
  repaired = thing_with(condition: :repaired(on_day(99)))
  things = [thing_with(), thing_with(confirmed: 99), repaired]
  expect asked(things, flagged: 1) == ["2", "1", "0"]
  expect asked(things, leaves: 99, flagged: 1) == ["1", "0", "2"]
  expect asked(things + [repaired, repaired], flagged: 1) == ["2", "3", "4"]
}
