// Which things a guest is asked about.
import ./thing { Thing }

pub const questions_per_guest = 3

pub data Entry { id: Text, thing: Thing }

// Returns the things for a guest who checks out at `leaves_at`, the most pressing first.
pub fn next_up(things: [Entry], leaves_at: Moment) -> List<Entry> {
  claim result.size == min(3, things.count(entry => not entry.thing.is_paused))
  claim every asked in result { things.has(asked) and not asked.thing.is_paused }

  // Nothing is asked ahead of something more pressing, whether that's left out or comes later.
  claim every other in things {
    other.thing.is_paused
      or result.has(other)
      or every asked in result { not is_ahead(other, asked, leaves_at) }
  }

  claim every later in 0..result.size {
    every earlier in 0..later { not is_ahead(result[later], result[earlier], leaves_at) }
  }

  // No guest is asked the same thing twice.
  claim every asked in result {
    result.count(it => it == asked) <= things.count(it => it == asked)
  }

  var line = things.filter(entry => not entry.thing.is_paused)
  line.sort_by(entry => (place_in_line(entry.thing, leaves_at), entry.id[..]))
  line.truncate(questions_per_guest)
  line
}

fn place_in_line(thing: Thing, leaves_at: Moment) -> (Int, Moment) {
  match thing.condition {
    :repaired(at) if at < leaves_at => (0, at)
    :sound => (1, thing.due_at())

    // Nothing that this guest says could clear these, so they only fill a spare question.
    :faulty(_) | :repaired(_) => (2, thing.due_at())
  }
}

// The order as NOTES.md gives it, which `place_in_line` is proved against. A tie goes to the thing
// that was listed first, whose id sorts first.
pub spec fn is_ahead(first: Entry, second: Entry, leaves_at: Moment) -> Bool {
  is_more_pressing(first.thing, second.thing, leaves_at)
    or (not is_more_pressing(second.thing, first.thing, leaves_at) and first.id < second.id)
}

spec fn is_more_pressing(first: Thing, second: Thing, leaves_at: Moment) -> Bool {
  if is_ready_to_check(second, leaves_at) {
    first.condition is :repaired(first_at)
      and second.condition is :repaired(second_at)
      and first_at < second_at
  } else if is_ready_to_check(first, leaves_at) {
    true
  } else if (first.condition is :sound) == (second.condition is :sound) {
    first.due_at() < second.due_at()
  } else {
    first.condition is :sound
  }
}

spec fn is_ready_to_check(thing: Thing, leaves_at: Moment) -> Bool {
  thing.condition is :repaired(at) and at < leaves_at
}
