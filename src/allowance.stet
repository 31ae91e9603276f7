// How much guest mail one owner's houses may send in a UTC day, since anyone can become a host.
import time
import ./state { State }

pub const daily_limit = 100

// A mail counts from just before the relay can take it, so that one that's interrupted still does.
pub data Allowance { day: time.Date, used: Int } where 0 <= used <= daily_limit

pub fn used_on(allowance: Allowance?, day: time.Date) -> Int {
  if allowance is some(saved) and saved.day == day { saved.used } else { 0 }
}

fn owner_of(db: State, house_id: Str) -> Text {
  db.houses.get(house_id)?.owner_id else panic("a house is never removed")
}

fn room_today(db: State, owner_id: Str, now: Moment) -> Int {
  daily_limit - used_on(db.allowances.get(owner_id), time.date(now))
}

pub fn has_room(db: State, house_id: Str, now: Moment) -> Bool {
  room_today(db, owner_of(db, house_id), now) > 0
}

// The soonest that this house may send a mail.
pub fn next_room_at(db: State, house_id: Str, now: Moment) -> Moment {
  if has_room(db, house_id, now) { now } else { time.date(now).start_of_day() + 24h }
}

// Takes the stays that are in line for a mail, and cuts each owner's off where their room ends.
pub fn those_that_fit(db: State, stay_keys: [(Text, Text)], now: Moment) -> List<(Text, Text)> {
  var room = Map<Text, Int>(), chosen = List<(Text, Text)>()
  for key in stay_keys {
    owner_id = owner_of(db, key.0)
    edit left = room.get_or_insert(owner_id, room_today(db, owner_id, now))
    if left > 0 { chosen.push(key) }
    left -= 1
  }

  chosen
}

// Counts one mail toward the day's limit. Returns false if there's no room.
pub fn spend(edit db: State, house_id: Str, now: Moment) -> Bool {
  (owner_id, day) = (owner_of(db, house_id), time.date(now))
  used = used_on(db.allowances.get(owner_id), day)
  if used >= daily_limit { return false }
  db.allowances.put(owner_id, Allowance { day, used: used + 1 })
  true
}

// Stops counting a mail that the relay then didn't take.
pub fn give_back(edit db: State, house_id: Str, spent_at: Moment) {
  claim identical(db, State { ..old db, allowances: db.allowances })

  (owner_id, day) = (owner_of(db, house_id), time.date(spent_at))
  used = used_on(db.allowances.get(owner_id), day)
  if used > 0 {
    db.allowances.put(owner_id, Allowance { day, used: used - 1 })
  }
}
