// Which mail each guest is owed. That's worked out afresh from their stay each time, so no edit has
// to remember to move or cancel a mail.
import email { Email }
import sha256
import time
import ./access
import ./allowance { Allowance, daily_limit, used_on }
import ./mailing { Attempt, Kind, Retry }
import ./state { State }
import ./stay { Stay, address_hash, link_hash }

// This is all that a guest's mail is made from.
pub data Letter {
  kind: Kind,
  address: Email,
  guest_name: Text,
  code: Text,
  house_name: Text,
  time_zone: Text,
  closes_at: Moment,
  due_at: Moment,
}

pub fn owed(db: State, key: (Text, Text), now: Moment) -> Letter? {
  claim (result is not none) == (is_waiting(db, key, now) and kind_due(db, key, now) is not none)

  // It has that guest's current address and link, and nothing that their page doesn't.
  claim if result is some(letter) {
    letter.kind == kind_due(db, key, now)
      and access.opens(db, letter.code, key)
      and access.saved_guest(db, key) is some(own)
      and own.address == letter.address
      and own.name == letter.guest_name
      and db.houses.row(key.0)?.details is some(details)
      and details.name == letter.house_name
      and details.time_zone == letter.time_zone
      and db.stays.row(key) is some(booked)
      and letter.closes_at == booked.leaves_at + 72h
  }

  saved = try db.stays.get(key)
  guest = try access.addressee(db, key)
  address = try guest.address
  if saved.phase(now) is not :open or db.stops.has((key.0, key.1, address_hash(address))) {
    return none
  }

  (kind, due_at) = try db.mailing(key).next(link_hash(guest.code), saved.leaves_at)
  if now < due_at or not has_questions_left(db, key, saved) { return none }
  house = db.houses.get(key.0)?.details else panic("a house is never removed")
  Letter {
    kind,
    address,
    guest_name: guest.name,
    code: guest.code,
    house_name: house.name,
    time_zone: house.time_zone,
    closes_at: saved.leaves_at + stay.closes_after,
    due_at,
  }
}

spec fn is_waiting(db: State, key: (Text, Text), now: Moment) -> Bool {
  saved = db.stays.row(key) else return false
  address = access.saved_guest(db, key)?.address else return false
  saved.leaves_at - 24h <= now < saved.leaves_at + 72h
    and db.stops.row((key.0, key.1, address_hash(address))) is none
    and if saved.form is some(form) {
      any question in form.questions { db.answers.row((key.0, question.thing_id, key.1)) is none }
    } else {
      db.has_things_in_use(key.0)
    }
}

// This spells out the link's hash, so that it shares no mistake with `link_hash`.
spec fn kind_due(db: State, key: (Text, Text), now: Moment) -> Kind? {
  (saved, guest) = (try db.stays.row(key), try access.saved_guest(db, key))
  mailed = db.mailings.row(key) else return :link
  last = mailed.last else return :link
  if last.link != sha256.sha256(guest.code) { return :link }
  is_time = now >= last.at + 24h and now >= saved.leaves_at + 24h
  if is_time and not last.was_refused and not mailed.was_reminded { :reminder } else { none }
}

pub fn has_questions_left(db: State, key: (Text, Text), saved: Stay) -> Bool {
  form = saved.form else return db.has_something_to_ask(key.0)
  form.questions.any(question => not db.answers.has((key.0, question.thing_id, key.1)))
}

fn owner_of(db: State, house_id: Str) -> Text {
  db.houses.get(house_id)?.owner_id else panic("a house is never removed")
}

fn room_today(db: State, owner_id: Str, now: Moment) -> Int {
  daily_limit - used_on(db.allowances.get(owner_id), time.date(now))
}

pub fn has_room(db: State, house_id: Str, now: Moment) -> Bool {
  room_today(db, owner_of(db, house_id), now) > 0
}

// The stays that are owed a mail, the longest due first, and as many as each owner has room for.
// Mail that was put off today is left out until its next try, and then only gets what room is left.
pub fn owed_stays(db: State, now: Moment) -> List<(Text, Text)> {
  by_checkout = db.stays.all_by(it => it.leaving)
  var due = List<(Moment, Moment, (Text, Text))>()
  for key in by_checkout.after(now - stay.closes_after).through(now + stay.opens_before).keys() {
    if has_room(db, key.0, now) and owed(db, key, now) is some(letter) {
      turn = turn_at(db, key, letter, now)
      if turn <= now { due.push((turn, letter.due_at, key)) }
    }
  }

  var room = Map<Text, Int>(), chosen = List<(Text, Text)>()
  for (_, _, key) in due.sorted() {
    owner_id = owner_of(db, key.0)
    edit left = room.get_or_insert(owner_id, room_today(db, owner_id, now))
    if left > 0 { chosen.push(key) }
    left -= 1
  }

  chosen
}

fn turn_at(db: State, key: (Text, Text), letter: Letter, now: Moment) -> Moment {
  today = time.date(now).start_of_day()
  retry = db.mailing(key).retry else return today
  if retry.link == link_hash(letter.code) { max(retry.at, today) } else { today }
}

// Counts a letter toward the day's limit. Returns false if it's no longer owed, or there's no room.
pub fn clear_to_send(edit db: State, key: (Text, Text), letter: Letter, now: Moment) -> Bool {
  claim identical(db, State { ..old db, allowances: db.allowances })
  claim if result {
    is_waiting(old db, key, now)
      and access.opens(old db, letter.code, key)
      and access.saved_guest(old db, key)?.address == letter.address
      and db.houses.row(key.0) is some(house)
      and db.allowances.row(house.owner_id) is some(today)
      and today.day == time.date(now)
      and today.used == used_on((old db).allowances.row(house.owner_id), today.day) + 1
      and today.used <= 100
  }

  (owner_id, day) = (owner_of(db, key.0), time.date(now))
  used = used_on(db.allowances.get(owner_id), day)
  if used >= daily_limit or owed(db, key, now) != letter { return false }
  db.allowances.put(owner_id, Allowance { day, used: used + 1 })
  true
}

// Stops counting a letter that the relay then didn't take.
pub fn give_back(edit db: State, house_id: Str, cleared_at: Moment) {
  claim identical(db, State { ..old db, allowances: db.allowances })

  (owner_id, day) = (owner_of(db, house_id), time.date(cleared_at))
  used = used_on(db.allowances.get(owner_id), day)
  if used > 0 {
    db.allowances.put(owner_id, Allowance { day, used: used - 1 })
  }
}

// This goes by the letter, since the guest may have been given another link while it was sent.
pub fn record(edit db: State, key: (Text, Text), letter: Letter, was_refused: Bool, now: Moment) {
  claim identical(db, State { ..old db, mailings: db.mailings })

  // However long the guest keeps this link, they're never owed the same mail again.
  claim if access.opens(db, letter.code, key) {
    every later: Moment {
      kind_due(db, key, later) != letter.kind
        and if was_refused { kind_due(db, key, later) is none }
    }
  }

  if not db.stays.has(key) { return }
  var mailed = db.mailing(key)
  mailed.record(Attempt {
    kind: letter.kind,
    link: link_hash(letter.code),
    address: address_hash(letter.address),
    at: now,
    was_refused,
  })

  db.mailings.put(key, mailed)
}

pub fn put_off(edit db: State, key: (Text, Text), letter: Letter, until: Moment) {
  claim identical(db, State { ..old db, mailings: db.mailings })

  // This costs no guest any mail that they're owed, now or later.
  claim every other: (Text, Text) {
    every later: Moment { kind_due(db, other, later) == kind_due(old db, other, later) }
  }

  if not db.stays.has(key) { return }
  var mailed = db.mailing(key)
  mailed.retry = Retry { link: link_hash(letter.code), at: until }
  db.mailings.put(key, mailed)
}
