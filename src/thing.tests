import ./scenes/samples { on_day, thing_with }

fn after_hearing(
  take thing: Thing,
  verdict: Verdict,
  started: Int,
  leaves: Int,
  answered: Int,
  is_out_of_date: Bool = false,
) -> Thing {
  thing.hear(TimedAnswer {
    stay_id: "stay",
    verdict,
    started_at: on_day(started),
    leaves_at: on_day(leaves),
    answered_at: on_day(answered),
    is_out_of_date,
  })

  thing
}

test "a thing is due once its interval has passed, or at once if nobody has confirmed it" {
  expect thing_with(every_days: 30, confirmed: 5).due_at() == on_day(35)
  expect thing_with(every_days: 30).due_at() == on_day(0)
}

test "fine dates a thing from the answer or the checkout, and never moves it back" {
  thing = thing_with(confirmed: 5)
  expect after_hearing(thing, :fine, started: 8, leaves: 10, answered: 9).confirmed_at == on_day(9)
  expect after_hearing(thing, :fine, started: 8, leaves: 8, answered: 10).confirmed_at == on_day(8)
  expect after_hearing(thing, :fine, started: 4, leaves: 4, answered: 6).confirmed_at == on_day(5)
}

test "didn't use it changes nothing" (thing: Thing) {
  expect after_hearing(thing, :unused, started: 8, leaves: 9, answered: 8) == thing
}

test "fine doesn't clear a fault that hasn't been repaired" {
  thing = thing_with(confirmed: 1, condition: :faulty("earlier"))
  expect after_hearing(thing, :fine, started: 8, leaves: 9, answered: 8) == thing
}

test "only a guest who starts and leaves after a repair can clear it" {
  thing = thing_with(confirmed: 1, condition: :repaired(on_day(7)))
  expect after_hearing(thing, :fine, started: 8, leaves: 9, answered: 8) == thing_with(confirmed: 8)
  expect after_hearing(thing, :fine, started: each(6, 7), leaves: 9, answered: 8) == thing
  expect after_hearing(thing, :fine, started: 8, leaves: each(6, 7), answered: 8) == thing
}

test "faulty undoes a repair, and leaves the date alone" {
  thing = thing_with(confirmed: 1, condition: :repaired(on_day(7)))
  expect after_hearing(thing, :faulty, started: 8, leaves: 9, answered: 8)
    == thing_with(confirmed: 1, condition: :faulty("stay"))
}

test "a report that's out of date changes nothing" (thing: Thing) {
  expect after_hearing(thing, :faulty, started: 5, leaves: 6, answered: 8, is_out_of_date: true)
    == thing
}
