// Which mail each guest is owed. That's worked out afresh from their stay each time, so no edit has
// to remember to move or cancel a mail.
import email { Email }
import sha256
import ./access
import ./mailing { Attempt, Kind }
import ./state { State }
import ./stay { Stay, address_hash, link_hash }

// This is all that a guest's mail is made from.
pub data Letter {
  kind: Kind,
  address: Email,
  guest_name: Text,
  code: Text,
  house_name: Text,
  time_zone: Text,
  closes_at: Moment,
  due_at: Moment,
}

pub fn owed(db: State, key: (Text, Text), now: Moment) -> Letter? {
  claim (result is not none) == (is_waiting(db, key, now) and kind_due(db, key, now) is not none)

  // It has that guest's current address and link, and nothing that their page doesn't.
  claim if result is some(letter) {
    letter.kind == kind_due(db, key, now)
      and access.opens(db, letter.code, key)
      and access.saved_guest(db, key) is some(own)
      and own.address == letter.address
      and own.name == letter.guest_name
      and db.houses.row(key.0)?.details is some(details)
      and details.name == letter.house_name
      and details.time_zone == letter.time_zone
      and db.stays.row(key) is some(booked)
      and letter.closes_at == booked.leaves_at + 72h
  }

  saved = try db.stays.get(key)
  guest = try access.addressee(db, key)
  address = try guest.address
  if saved.phase(now) is not :open or db.stops.has((key.0, key.1, address_hash(address))) {
    return none
  }

  (kind, due_at) = try db.mailing(key).next(link_hash(guest.code), saved.leaves_at)
  if now < due_at or not has_questions_left(db, key, saved) { return none }
  house = db.houses.get(key.0)?.details else panic("a house is never removed")
  Letter {
    kind,
    address,
    guest_name: guest.name,
    code: guest.code,
    house_name: house.name,
    time_zone: house.time_zone,
    closes_at: saved.leaves_at + stay.closes_after,
    due_at,
  }
}

pub spec fn is_waiting(db: State, key: (Text, Text), now: Moment) -> Bool {
  saved = db.stays.row(key) else return false
  address = access.saved_guest(db, key)?.address else return false
  saved.leaves_at - 24h <= now < saved.leaves_at + 72h
    and db.stops.row((key.0, key.1, address_hash(address))) is none
    and if saved.form is some(form) {
      any question in form.questions { db.answers.row((key.0, question.thing_id, key.1)) is none }
    } else {
      db.has_things_in_use(key.0)
    }
}

// This spells out the link's hash, so that it shares no mistake with `link_hash`.
pub spec fn kind_due(db: State, key: (Text, Text), now: Moment) -> Kind? {
  (saved, guest) = (try db.stays.row(key), try access.saved_guest(db, key))
  mailed = db.mailings.row(key) else return :link
  last = mailed.last else return :link
  if last.link != sha256.sha256(guest.code) { return :link }
  is_time = now >= last.at + 24h and now >= saved.leaves_at + 24h
  if is_time and not last.was_refused and not mailed.was_reminded { :reminder } else { none }
}

pub fn has_questions_left(db: State, key: (Text, Text), saved: Stay) -> Bool {
  form = saved.form else return db.has_something_to_ask(key.0)
  form.questions.any(question => not db.answers.has((key.0, question.thing_id, key.1)))
}

// This goes by the letter, since the guest may have been given another link while it was sent.
pub fn record(edit db: State, key: (Text, Text), letter: Letter, was_refused: Bool, now: Moment) {
  claim identical(db, State { ..old db, mailings: db.mailings })

  // However long the guest keeps this link, they're never owed the same mail again.
  claim if access.opens(db, letter.code, key) {
    every later: Moment {
      kind_due(db, key, later) != letter.kind
        and if was_refused { kind_due(db, key, later) is none }
    }
  }

  if not db.stays.has(key) { return }
  var mailed = db.mailing(key)
  mailed.record(Attempt {
    kind: letter.kind,
    link: link_hash(letter.code),
    address: address_hash(letter.address),
    at: now,
    was_refused,
  })

  db.mailings.put(key, mailed)
}
