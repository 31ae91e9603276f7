// Sends guests the mail that outbox.stet says they're owed. This has a queue to itself, so that it
// holds up no other mail.
import json { Json }
import smtp
import tasks
import time
import tzdata
import server/jobs
import server/mail
import server/rules { no_caller }
import server/saved_state { Tx }
import ./access
import ./allowance
import ./mail_fate { Fate }
import ./mail_settings { Mailer }
import ./outbox { Letter }
import ./retries
import ./sending
import ./state { database, State }
import ./stay

// ## Queueing what's owed

// A job has only ids, so that each try goes by the stay as it is by then.
data Delivery { house_id: Text, stay_id: Text }

Delivery is Json { is_saved = true }

data Deliveries {}

Deliveries is jobs.Queue {
  name = "guest mail"
  Value = Delivery
}

// Runs until the server stops.
pub fn watch_stays() { jobs.every(database, "queue guest mail", 1m, queue_owed) }

// A mail that doesn't go passes its room on to the next in line. If that waited for `watch_stays`,
// the day's last place would take a minute to get past each bad address.
data Refills {}

Refills is jobs.Queue { name = "guest mail refills" }

// A refill looks at every stay, so its job needs no value, and one job is enough. A queue counts
// its jobs by their owner, so they all have this one.
const refill_owner = "all"

fn ask_for_refill(edit tx: Tx) {
  if Refills {}.count_for(tx, refill_owner) == 0 { Refills {}.add(edit tx, refill_owner, "") }
}

// Runs until the server stops. The pause lets one look at the stays serve many such mails.
pub fn refill_queue() {
  Refills {}.run(
    database,
    :exact,
    _ => tasks.sleep(200ms) is :woke,
    (db, tx, _, _) => queue_owed(edit db, edit tx),
  )
}

// A stay has one job at a time, or two could send the same mail.
fn queue_owed(edit db: State, edit tx: Tx) {
  for (house_id, stay_id) in next_in_line(db, tx.now) {
    if Deliveries {}.count_for(tx, stay_id) > 0 { continue }
    Deliveries {}.add(edit tx, stay_id, Delivery { house_id, stay_id })
  }
}

data InLine { stay_key: (Text, Text), turn_at: Moment, due_at: Moment }

// The stays whose mail should go now, as many as each owner has room for. They go by their turns,
// and then by what has been due longest.
fn next_in_line(db: State, now: Moment) -> List<(Text, Text)> {
  by_checkout = db.stays.all_by(it => it.leaving)
  var line = List<InLine>()
  for key in by_checkout.after(now - stay.closes_after).through(now + stay.opens_before).keys() {
    if allowance.has_room(db, key.0, now) and outbox.owed(db, key, now) is some(letter) {
      turn_at = retries.turn_at(db, key, letter, now)
      if turn_at <= now {
        line.push(InLine { stay_key: key, turn_at, due_at: letter.due_at })
      }
    }
  }

  line.sort_by(it => (it.turn_at, it.due_at, it.stay_key.0[..], it.stay_key.1[..]))
  allowance.those_that_fit(db, line.map(it => it.stay_key), now)
}

// ## Sending it

// Runs until the server stops.
pub fn send_queued(mailer: Mailer) {
  options = jobs.Options { try_timeout: sending.try_timeout }
  Deliveries {}.run(database, :one_peer, job => send(mailer, job.value), save, options: options)
}

data Outcome { letter: Letter, fate: Fate }
data Withdrawn {}

// Returns none if there's nothing to send just now. If this fails, it's called again later.
fn send(mailer: Mailer, delivery: Delivery) -> Outcome? {
  key = (delivery.house_id, delivery.stay_id)
  letter = try outbox.owed(database.state(), key, Clock.now())
  if not allowance.has_room(database.state(), key.0, Clock.now()) { return none }
  message = compose(mailer, letter)

  // A relay can be slow, so this looks at the stay again just before the mail's last line.
  var cleared_at: Moment? = none
  sent = mail.send_with(mailer.relay, message, sending.send_options, _ => {
    cleared_at = database.change(no_caller(), (db, tx) => {
      now: Moment = tx.now
      if clear_to_send(edit db, key, letter, now) { some(now) } else { none }
    })

    if cleared_at is none { fail Withdrawn {} }
  }) catch Withdrawn(_) {
    return none
  }

  if cleared_at is some(at) and sent is :rejected(_) | :retry(_) {
    database.change(no_caller(), (db, _) => allowance.give_back(edit db, key.0, at))
  }

  Outcome { letter, fate: sending.settle(sent) }
}

// Counts a letter toward the day's limit. Returns false if it's no longer owed, or there's no room.
fn clear_to_send(edit db: State, key: (Text, Text), letter: Letter, now: Moment) -> Bool {
  claim identical(db, State { ..old db, allowances: db.allowances })
  claim if result {
    outbox.is_waiting(old db, key, now)
      and access.opens(old db, letter.code, key)
      and access.saved_guest(old db, key)?.address == letter.address
      and db.houses.row(key.0) is some(house)
      and db.allowances.row(house.owner_id) is some(today)
      and today.day == time.date(now)
      and today.used == allowance.used_on((old db).allowances.row(house.owner_id), today.day) + 1
      and today.used <= 100
  }

  outbox.owed(db, key, now) == letter and allowance.spend(edit db, key.0, now)
}

fn save(edit db: State, edit tx: Tx, delivery: Delivery, outcome: Outcome?) {
  Outcome { letter, fate } = outcome else return
  key = (delivery.house_id, delivery.stay_id)
  if fate is :try_again {
    retries.postpone(edit db, key, letter, tx.now)
  } else {
    outbox.record(edit db, key, letter, was_refused: fate is not :sent, tx.now)
  }

  if fate is not :sent { ask_for_refill(edit tx) }
}

fn compose(mailer: Mailer, letter: Letter) -> smtp.Mail {
  address = smtp.Address.parse("{letter.address}") else panic("every Email can be sent to")
  house_zone =
    tzdata.load(letter.time_zone) else panic("a house is only saved with a known time zone")
  link: Href = "{mailer.site_url}/checkout/{letter.code}"
  (subject, request) = match letter.kind {
    :link => ("Three quick questions", "Could you answer three quick questions about the house?")
    :reminder => (
      "Reminder: three quick questions",
      "There's still time to answer your questions about the house.",
    )
  }

  text = """
    Hi {letter.guest_name},

    Thanks for staying at {letter.house_name}. {request} It takes a minute.

    {link}

    Your form closes on {house_zone.format("%-d %B at %H:%M", letter.closes_at)}, by the clock at the house.

    If this isn't for you, or you'd like no more mail about this stay, open the link and press "Stop emailing me".
    """

  sending.envelope(mailer, address, "{subject} about {letter.house_name}", text)
}
