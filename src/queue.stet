// Which things a guest is asked about.
import ./thing { Thing }

pub const questions_per_guest = 3

pub data Entry { id: Text, thing: Thing }

// `rests_until` is none unless the thing is resting as the guest starts.
pub data Candidate { id: Text, thing: Thing, rests_until: Moment?, is_flagged: Bool }

// Returns the things for a guest who checks out at `leaves_at`, the most pressing first.
pub fn next_up(things: [Candidate], leaves_at: Moment) -> List<Candidate> {
  claim result.size == min(3, things.count(entry => not entry.thing.is_paused))
  claim every asked in result { things.has(asked) and not asked.thing.is_paused }

  // Nothing is asked ahead of something more pressing, whether that's left out or comes later.
  claim every other in things {
    other.thing.is_paused
      or result.has(other)
      or (result.size == 3 and every asked in result { not is_ahead(other, asked, leaves_at) })
  }

  claim every later in 0..result.size {
    every earlier in 0..later { not is_ahead(result[later], result[earlier], leaves_at) }
  }

  // No guest is asked the same thing twice.
  claim every asked in result {
    result.count(it => it == asked) <= things.count(it => it == asked)
  }

  var line = things.filter(entry => not entry.thing.is_paused)
  line.sort_by(entry => (place_in_line(entry, leaves_at), entry.id[..]))
  line.truncate(questions_per_guest)
  line
}

fn place_in_line(candidate: Candidate, leaves_at: Moment) -> (Int, Moment) {
  thing = candidate.thing
  match thing.condition {
    :repaired(at) if at < leaves_at => (0, at)
    :sound if candidate.is_flagged => (1, Moment.epoch())  // A house has only one.
    :sound => if candidate.rests_until is some(end) { (3, end) } else { (2, thing.due_at()) }

    // Nothing that this guest says could clear these, so they only fill a spare question.
    :faulty(_) | :repaired(_) => (4, thing.due_at())
  }
}

// The order as NOTES.md gives it, which `place_in_line` is proved against. A tie goes to the thing
// that was listed first, whose id sorts first.
pub spec fn is_ahead(first: Candidate, second: Candidate, leaves_at: Moment) -> Bool {
  is_more_pressing(first, second, leaves_at)
    or (not is_more_pressing(second, first, leaves_at) and first.id < second.id)
}

spec fn is_more_pressing(first: Candidate, second: Candidate, leaves_at: Moment) -> Bool {
  if is_ready_to_check(second.thing, leaves_at) {
    first.thing.condition is :repaired(first_at)
      and second.thing.condition is :repaired(second_at)
      and first_at < second_at
  } else if is_ready_to_check(first.thing, leaves_at) {
    true
  } else if (first.thing.condition is :sound) != (second.thing.condition is :sound) {
    first.thing.condition is :sound
  } else if first.thing.condition is :sound and (first.is_flagged or second.is_flagged) {
    not second.is_flagged
  } else if first.thing.condition is :sound and first.rests_until is some(first_end) {
    second.rests_until is some(second_end) and first_end < second_end
  } else if second.thing.condition is :sound and second.rests_until is not none {
    true
  } else {
    first.thing.due_at() < second.thing.due_at()
  }
}

spec fn is_ready_to_check(thing: Thing, leaves_at: Moment) -> Bool {
  thing.condition is :repaired(at) and at < leaves_at
}
