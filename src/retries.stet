// When a mail that the relay didn't take is tried again.
import time
import ./mailing { Retry }
import ./outbox { Letter }
import ./state { State }
import ./stay { link_hash }

// The longest that a mail waits for its next try, whether it's to a guest or to a host.
pub const period = 5m

pub fn postpone(edit db: State, key: (Text, Text), letter: Letter, now: Moment) {
  claim identical(db, State { ..old db, mailings: db.mailings })

  // This costs no guest any mail that they're owed, now or later.
  claim every other: (Text, Text) {
    every later: Moment {
      outbox.kind_due(db, other, later) == outbox.kind_due(old db, other, later)
    }
  }

  if not db.stays.has(key) { return }
  var mailed = db.mailing(key)
  mailed.retry = Retry { link: link_hash(letter.code), at: next_round(now) }
  db.mailings.put(key, mailed)
}

// Guests' mail is tried again in rounds, so that what was put off together keeps its order.
fn next_round(now: Moment) -> Moment {
  now + period - Duration.from_ms(now.ms().floor_mod(period.ms()))
}

// A letter may be tried from this moment, and earlier turns go first.
pub fn turn_at(db: State, key: (Text, Text), letter: Letter, now: Moment) -> Moment {
  // All mail that hasn't been put off today shares the day's first turn. So it's never kept waiting
  // by mail that has, and a try on an earlier day doesn't cost a guest their place.
  first_turn = time.date(now).start_of_day()
  retry = db.mailing(key).retry else return first_turn
  if retry.link == link_hash(letter.code) { max(retry.at, first_turn) } else { first_turn }
}
