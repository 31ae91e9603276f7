// A house's list of things, as its hosts see and change it.
import calls { Edit, Seen }
import fields
import time
import zone { Zone }
import server/backend { Now, Tx, User }
import ../share/thing_details { ThingDetails }
import ./access
import ./flag { Flag }
import ./house_time { zone_of }
import ./queue { Candidate }
import ./state { State }
import ./thing { Thing }

// The whole list is sorted for each guest and sent to each host, so it has to stay small.
pub const max_things = 300

// These are in the order that they need a host's attention.
pub type Standing = faulty | repaired | overdue | unconfirmed | confirmed

pub data ListedThing {
  key id: Text,
  details: ThingDetails,
  standing: Standing,
  is_paused: Bool,
  is_flagged: Bool,
  confirmed_at: Moment?,
  // A day that has begun counts, so this is 1 until the thing is due, and 0 for the day after.
  days_left: Int,
  // The day at the house when its rest ends. This is none if it isn't resting, or is paused.
  rests_until: time.Date?,
}

pub ListedThing is fields.Fields

pub fn listed(candidate: Candidate, house_zone: Zone, now: Moment) -> ListedThing {
  Candidate { id, thing, is_flagged, rests_until, .. } = candidate
  ListedThing {
    id,
    details: thing.details,
    standing: standing_of(thing, now),
    is_paused: thing.is_paused,
    is_flagged,
    confirmed_at: thing.confirmed_at,
    days_left: (thing.due_at() - now).micros().ceil_div(24h.micros()),
    rests_until: if thing.is_paused {
      none
    } else {
      rests_until.map(it => house_zone.to_local(it).date)
    },
  }
}

// A host is never told that all is well with a thing that has a fault, or that's due a look.
spec fn is_fine(thing: Thing, now: Moment) -> Bool {
  thing.condition is :sound
    and thing.confirmed_at is some(last)
    and now < last + 24h * thing.details.every_days
}

pub fn standing_of(thing: Thing, now: Moment) -> Standing {
  claim (result is :confirmed) == is_fine(thing, now)

  match thing.condition {
    :faulty(_) => :faulty
    :repaired(_) => :repaired
    :sound if thing.confirmed_at is none => :unconfirmed
    :sound => if now < thing.due_at() { :confirmed } else { :overdue }
  }
}

export query list(user: User, db: State, now: Now, house_id: Text) -> List<ListedThing> {
  // A host is sent every thing at the house, with the date that's saved. No fault is left out.
  claim succeeds == db.is_host(user.id, house_id)
  claim if succeeds {
    every id: Text {
      (db.things.row((house_id, id)) is not none) == result.any(it => it.id == id)
    }
  }

  claim if succeeds {
    every sent in result {
      db.things.row((house_id, sent.id)) is some(thing)
        and (sent.details, sent.confirmed_at) == (thing.details, thing.confirmed_at)
        and (sent.standing is :faulty | :repaired) == (thing.condition is not :sound)
        and (sent.standing is :faulty) == (thing.condition is :faulty(_))
        and (sent.standing is :confirmed) == is_fine(thing, now)
        and sent.is_paused == thing.is_paused
        and sent.is_flagged == db.is_flagged(house_id, sent.id)
        and (sent.rests_until is not none)
          == (not thing.is_paused
            and queue.candidate_of(db, house_id, sent.id, thing, now).rests_until is not none)
    }
  }

  host = access.host(db, user, house_id)
  house_zone = zone_of(host.house.details)
  host.candidates(db, now).map(candidate => listed(candidate, house_zone, now))
}

export query one(user: User, db: State, now: Now, house_id: Text, id: Text) -> ListedThing {
  host = access.host(db, user, house_id)
  listed(host.candidate(db, id, now), zone_of(host.house.details), now)
}

export mutation add(
  user: User,
  edit db: State,
  edit tx: Tx,
  house_id: Text,
  details: ThingDetails,
) -> Text {
  _ = access.host(db, user, house_id)
  if db.things.count_under(house_id) >= max_things {
    fail calls.invalid("A house can have up to {max_things} things.")
  }

  id = tx.new_id()
  db.things.insert((house_id, id), Thing { details, listed_at: tx.now })
  id
}

export mutation update(
  user: User,
  edit db: State,
  house_id: Text,
  id: Text,
  change: Edit<ThingDetails>,
) -> ThingDetails {
  var thing = access.host(db, user, house_id).thing(db, id)
  thing.details = change.over(thing.details)
  db.things.put((house_id, id), thing)
  thing.details
}

export mutation set_paused(user: User, edit db: State, house_id: Text, id: Text, is_paused: Bool) {
  var thing = access.host(db, user, house_id).thing(db, id)
  thing.is_paused = is_paused
  db.things.put((house_id, id), thing)
  if is_paused { db.unflag(house_id, id) }
}

export mutation set_flagged(
  user: User,
  edit db: State,
  edit tx: Tx,
  house_id: Text,
  id: Text,
  is_flagged: Bool,
) {
  claim succeeds
    == ((old db).is_host(user.id, house_id)
      and (old db).things.row((house_id, id)) is some(saved)
      and (not is_flagged or (saved.condition is :sound and not saved.is_paused)))
  claim if succeeds { db.is_flagged(house_id, id) == is_flagged }

  // Dates, statuses, rests and figures all come from the other tables.
  claim identical(db, State { ..old db, flags: db.flags })
  claim db.flags.differs_only_at((old db).flags, house_id)
  claim if fails or (old db).is_flagged(house_id, id) == is_flagged { identical(db, old db) }

  thing = access.host(db, user, house_id).thing(db, id)
  if not is_flagged {
    db.unflag(house_id, id)
    return
  }

  check_can_be_flagged(thing)
  if not db.is_flagged(house_id, id) { db.flags.put(house_id, Flag { thing_id: id, at: tx.now }) }
}

fn check_can_be_flagged(thing: Thing) {
  match thing.condition {
    :faulty(_) => fail calls.invalid("This can't be flagged while it needs a repair.")
    :repaired(_) => fail calls.invalid("This can't be flagged while its fault is still open.")
    :sound => if thing.is_paused { fail calls.invalid("This is paused. Resume it to flag it.") }
  }
}

export mutation delete(
  user: User,
  edit db: State,
  house_id: Text,
  id: Text,
  seen: Seen<ThingDetails>,
) {
  thing = access.host(db, user, house_id).thing(db, id)
  seen.check_unchanged(thing.details)
  if db.was_asked_about(id) or thing.condition is not :sound {
    fail calls.invalid("A guest has been asked about this, so it's kept. You can pause it instead.")
  }

  db.things.remove((house_id, id))
  db.unflag(house_id, id)
}
