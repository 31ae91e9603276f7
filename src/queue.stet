// Which things a guest is asked about, and in what order.
import ./answers
import ./rest
import ./state { State }
import ./stay { Question }
import ./thing { Thing }

pub const questions_per_guest = 3

// ## The things that could be asked about

// A thing on a house's list, with all that decides its turn or is said about that.
pub data Candidate {
  id: Text,
  thing: Thing,
  is_flagged: Bool,
  is_often_unused: Bool,  // This outlasts a rest, and can be true of a thing with a fault.
  rests_until: Moment?,   // This is none unless it's resting now.
}

pub fn candidate_of(db: State, house_id: Str, id: Str, thing: Thing, now: Moment) -> Candidate {
  claim result.id == id and result.thing == thing
  claim result.is_flagged == db.is_flagged(house_id, id)

  // Whatever makes a rest, none hides a fault or a repair, or lasts more than 30 days after the
  // thing's last answer, which said that it wasn't used.
  claim if result.rests_until is some(end) {
    thing.condition is :sound
      and now < end
      and (every stay_id: Text {
        if db.answers.row((house_id, id, stay_id)) is some(answer) { answer.at + 720h <= end }
      })
      and any key: (Text, Text, Text) {
        key.0 == house_id
          and key.1 == id
          and db.answers.row(key) is some(last)
          and last.verdict is :unused
          and last.at + 720h == end
      }
  }

  latest = answers.latest(db, house_id, id, rest.unused_streak).map(((_, answer)) => answer)
  Candidate {
    id,
    thing,
    is_flagged: db.is_flagged(house_id, id),
    is_often_unused: rest.is_often_unused(latest),
    rests_until: rest.end_of_rest(thing, latest, now),
  }
}

pub fn candidates_at(db: State, house_id: Str, now: Moment) -> List<Candidate> {
  claim every candidate in result {
    db.things.row((house_id, candidate.id)) is some(thing)
      and candidate == candidate_of(db, house_id, candidate.id, thing, now)
  }

  claim every id: Text {
    if db.things.row((house_id, id)) is some(thing) {
      result.has(candidate_of(db, house_id, id, thing, now))
    }
  }

  claim every later in 0..result.size {
    every earlier in 0..later { result[earlier].id < result[later].id }
  }

  db.things_at(house_id).map(((id, thing)) => candidate_of(db, house_id, id, thing, now))
}

// ## Their order

// Returns the things for a guest who checks out at `leaves_at`, the most pressing first.
pub fn next_up(candidates: [Candidate], leaves_at: Moment) -> List<Candidate> {
  claim result.size == min(3, candidates.count(it => not it.thing.is_paused))
  claim every asked in result { candidates.has(asked) and not asked.thing.is_paused }

  // Nothing is asked ahead of something more pressing, whether that's left out or comes later.
  claim every other in candidates {
    other.thing.is_paused
      or result.has(other)
      or (result.size == 3 and every asked in result { not is_ahead(other, asked, leaves_at) })
  }

  claim every later in 0..result.size {
    every earlier in 0..later { not is_ahead(result[later], result[earlier], leaves_at) }
  }

  // No guest is asked the same thing twice.
  claim every asked in result {
    result.count(it => it == asked) <= candidates.count(it => it == asked)
  }

  var line = candidates.filter(it => not it.thing.is_paused)
  line.sort_by(candidate => (place_in_line(candidate, leaves_at), candidate.id[..]))
  line.truncate(questions_per_guest)
  line
}

fn place_in_line(candidate: Candidate, leaves_at: Moment) -> (Int, Moment) {
  thing = candidate.thing
  match thing.condition {
    :repaired(at) if at < leaves_at => (0, at)
    :sound if candidate.is_flagged => (1, Moment.epoch())  // A house has only one.
    :sound => if candidate.rests_until is some(end) { (3, end) } else { (2, thing.due_at()) }

    // Nothing that this guest says could clear these, so they only fill a spare question.
    :faulty(_) | :repaired(_) => (4, thing.due_at())
  }
}

// The order as NOTES.md gives it, which `place_in_line` is proved against. A tie goes to the thing
// that was listed first, whose id sorts first.
pub spec fn is_ahead(first: Candidate, second: Candidate, leaves_at: Moment) -> Bool {
  is_more_pressing(first, second, leaves_at)
    or (not is_more_pressing(second, first, leaves_at) and first.id < second.id)
}

spec fn is_more_pressing(first: Candidate, second: Candidate, leaves_at: Moment) -> Bool {
  if is_ready_to_check(second.thing, leaves_at) {
    first.thing.condition is :repaired(first_at)
      and second.thing.condition is :repaired(second_at)
      and first_at < second_at
  } else if is_ready_to_check(first.thing, leaves_at) {
    true
  } else if (first.thing.condition is :sound) != (second.thing.condition is :sound) {
    first.thing.condition is :sound
  } else if first.thing.condition is :sound and (first.is_flagged or second.is_flagged) {
    not second.is_flagged
  } else if first.thing.condition is :sound and first.rests_until is some(first_end) {
    second.rests_until is some(second_end) and first_end < second_end
  } else if second.thing.condition is :sound and second.rests_until is not none {
    true
  } else {
    first.thing.due_at() < second.thing.due_at()
  }
}

spec fn is_ready_to_check(thing: Thing, leaves_at: Moment) -> Bool {
  thing.condition is :repaired(at) and at < leaves_at
}

// ## A guest's questions

// These are for a guest who starts now.
pub fn questions_for(db: State, house_id: Str, leaves_at: Moment, now: Moment) -> List<Question> {
  // Each question is about a thing that's in use at this house, in the host's words.
  claim every question in result {
    db.things.row((house_id, question.thing_id)) is some(thing)
      and not thing.is_paused
      and (question.name, question.room, question.hint)
        == (thing.details.name, thing.details.room, thing.details.hint)
  }

  // They're in order, so no thing comes twice.
  claim result.size <= 3
  claim every later in 0..result.size {
    every earlier in 0..later {
      is_ahead_at(db, house_id, result[earlier].thing_id, result[later].thing_id, leaves_at, now)
    }
  }

  // A thing that's in use is only left out if three others are ahead of it.
  claim every id: Text {
    if db.things.row((house_id, id))?.is_paused == false
        and not result.any(it => it.thing_id == id) {
      result.size == 3 and every asked in result {
        is_ahead_at(db, house_id, asked.thing_id, id, leaves_at, now)
      }
    }
  }

  // Whatever `is_ahead_at` says, a repair that this guest could check only waits for other repairs.
  claim every id: Text {
    if db.things.row((house_id, id)) is some(thing)
        and not thing.is_paused
        and thing.condition is :repaired(at)
        and at < leaves_at {
      result.size > 0
        and (result.any(it => it.thing_id == id) or every asked in result {
          db.things.row((house_id, asked.thing_id))?.condition is some(:repaired(_))
        })
    }
  }

  // Nor does anything but a repair come before one, even if it's flagged.
  claim every later in 0..result.size {
    every earlier in 0..later {
      if db.things.row((house_id, result[later].thing_id))?.condition is some(:repaired(at))
          and at < leaves_at {
        db.things.row((house_id, result[earlier].thing_id))?.condition is some(:repaired(_))
      }
    }
  }

  // A flagged thing only waits for the repairs that this guest could check.
  claim every id: Text {
    if db.is_flagged(house_id, id)
        and db.things.row((house_id, id)) is some(thing)
        and thing.condition is :sound
        and not thing.is_paused {
      (result.size == 3 or result.any(it => it.thing_id == id)) and every i in 0..result.size {
        (any earlier in 0..=i { result[earlier].thing_id == id })
          or (db.things.row((house_id, result[i].thing_id))?.condition is some(:repaired(at))
            and at < leaves_at)
      }
    }
  }

  next_up(candidates_at(db, house_id, now), leaves_at).map(candidate => Question {
    thing_id: candidate.id,
    name: candidate.thing.details.name,
    room: candidate.thing.details.room,
    hint: candidate.thing.details.hint,
  })
}

spec fn is_ahead_at(
  db: State,
  house_id: Str,
  id: Str,
  other_id: Str,
  leaves_at: Moment,
  now: Moment,
) -> Bool {
  thing = db.things.row((house_id, id)) else return false
  other = db.things.row((house_id, other_id)) else return false
  is_ahead(
    candidate_of(db, house_id, id, thing, now),
    candidate_of(db, house_id, other_id, other, now),
    leaves_at,
  )
}
