// A house's guests, as its hosts see and change them.
import calls { Edit, Seen }
import time
import zone { LocalTime }
import server/backend { Now, Tx, User }
import server/private_rows { Private }
import ../share/stay_details { StayDetails }
import ../share/thing_details { Verdict }
import ./access { Host }
import ./bookings { Line }
import ./house_time
import ./mail_status
import ./state { State }
import ./stay { Guest, Stay }

pub type Phase = stay.Phase
pub type MailStatus = mail_status.MailStatus

pub data Asked { key thing_id: Text, name: Text, verdict: Verdict?, note: Text }

// `asked` is empty until the guest starts their form.
pub data ListedStay {
  key id: Text,
  details: StayDetails,
  phase: Phase,
  code: Text,
  mail: MailStatus,
  asked: List<Asked>,
}

// `stays` are those whose forms haven't closed, the soonest first. The rest is for a new one.
pub data CurrentStays { stays: List<ListedStay>, next_day: time.Date, usual_time: time.TimeOfDay }

// `next` is what to pass as `before` for the following page, if there is one.
pub data PastStays { stays: List<ListedStay>, next: Text? }

const page_size = 20

fn listed(db: State, host: Host, id: Str, now: Moment) -> ListedStay {
  (saved, guest) = (host.stay(db, id), host.guest(db, id))
  ListedStay {
    id,
    details: details_of(host, saved, guest),
    phase: saved.phase(now),
    code: guest.code,
    mail: mail_status.status_of(db, (host.house_id, id), saved, guest, now),
    asked: saved.questions().map(question => {
      answer = host.answer(db, question.thing_id, id)
      Asked {
        thing_id: question.thing_id,
        name: question.name,
        verdict: answer?.verdict,
        note: answer?.note else "",
      }
    }),
  }
}

fn details_of(host: Host, saved: Stay, guest: Guest) -> StayDetails {
  wall = house_time.zone_of(host.house.details).to_local(saved.leaves_at)
  StayDetails { guest_name: guest.name, day: wall.date, time: wall.time, address: guest.address }
}

export query current(user: User, db: State, now: Now, house_id: Text) -> CurrentStays {
  host = access.host(db, user, house_id)
  next = house_time.next_usual_checkout(host.house.details, now)
  CurrentStays {
    stays: host.current_stay_ids(db, now).map(id => listed(db, host, id, now)),
    next_day: next.date,
    usual_time: next.time,
  }
}

export query past(user: User, db: State, now: Now, house_id: Text, before: Text?) -> PastStays {
  host = access.host(db, user, house_id)
  page = host.past_stay_ids(db, now, before else "", page_size)
  PastStays { stays: page.items.map(id => listed(db, host, id, now)), next: page.next }
}

// Returns the new stay's id.
export mutation add(
  user: User,
  edit db: State,
  edit tx: Tx,
  house_id: Text,
  details: StayDetails,
) -> Text {
  leaves_at = checked_checkout(access.host(db, user, house_id), details, tx.now)
  save_new(edit db, edit tx, house_id, details, leaves_at)
}

fn save_new(
  edit db: State,
  edit tx: Tx,
  house_id: Str,
  details: StayDetails,
  leaves_at: Moment,
) -> Text {
  id = tx.new_id()
  db.stays.insert((house_id, id), Stay { leaves_at })
  guest = Guest { name: details.guest_name, code: access.new_code(), address: details.address }
  db.guests.insert((house_id, id), Private(house_id, guest))
  id
}

pub data BadLine { key number: Int, text: Text, reason: Text }
pub type Pasted = done(added: Int, skipped: Int) | refused(List<BadLine>)

export mutation paste(
  user: User,
  edit db: State,
  edit tx: Tx,
  house_id: Text,
  text: Text,
) -> Pasted {
  claim only_adds_stays(old db, db, house_id)
  claim if succeeds and result is :done(added, _) {
    db.stays.size() == (old db).stays.size() + added
  } else {
    identical(db, old db)
  }

  host = access.host(db, user, house_id)
  lines = bookings.lines_of(text)
  (good, bad) = check_lines(host, new_lines(db, host, lines), tx.now)
  if not bad.is_empty() { return :refused(bad) }
  for done, (details, leaves_at) in good {
    invariant only_adds_stays(old db, db, house_id)
    invariant db.stays.size() == (old db).stays.size() + done

    _ = save_new(edit db, edit tx, house_id, details, leaves_at)
  }

  :done(added: good.size, skipped: lines.size - good.size)
}

// Every stay that there was is as it was. Each new one is at this house, and hasn't started.
spec fn only_adds_stays(before: State, after: State, house_id: Str) -> Bool {
  identical(after, State { ..before, stays: after.stays, guests: after.guests })
    and every key: (Text, Text) {
      (identical(after.stays.row(key), before.stays.row(key))
          and identical(after.guests.row(key), before.guests.row(key)))
        or (key.0 == house_id
          and before.stays.row(key) is none
          and before.guests.row(key) is none
          and after.stays.row(key) is some(added)
          and added.form is none
          and after.guests.row(key)?.owner == house_id)
    }
}

// Leaves out each line that repeats an earlier one, or a stay at the house.
fn new_lines(db: State, host: Host, lines: [Line]) -> List<Line> {
  var known = booked_near(db, host, lines.filter_map(line => line.identity()?.day))
  var kept = List<Line>()
  for line in lines {
    if line.identity() is some(identity) and not known.add(identity) { continue }
    kept.push(line)
  }

  kept
}

// This has every stay on these days, since no house's clock is a whole day from UTC.
fn booked_near(db: State, host: Host, days: [time.Date]) -> Set<bookings.Identity> {
  house_zone = house_time.zone_of(host.house.details)
  var booked = Set<bookings.Identity>()
  for day in Set.of(days) {
    for id in host.stay_ids_leaving(db, day.start_of_day() - 24h, day.start_of_day() + 48h) {
      wall = house_zone.to_local(host.stay(db, id).leaves_at)
      booked.add(bookings.identity_of(host.guest(db, id).name, wall.date))
    }
  }

  booked
}

// Each good line comes with the moment of its checkout.
fn check_lines(
  host: Host,
  lines: [Line],
  now: Moment,
) -> (List<(StayDetails, Moment)>, List<BadLine>) {
  var good = List<(StayDetails, Moment)>(), bad = List<BadLine>()
  for line in lines {
    {
      details = line.details(host.house.details.usual_checkout)
      good.push((details, checked_checkout(host, details, now)))
    } catch refusal {
      bad.push(BadLine {
        number: line.number,
        text: line.fields.join(", "),
        reason: refusal.message,
      })
    }
  }

  (good, bad)
}

export mutation update(
  user: User,
  edit db: State,
  now: Now,
  house_id: Text,
  id: Text,
  change: Edit<StayDetails>,
) -> StayDetails {
  host = access.host(db, user, house_id)
  var saved = host.stay(db, id), guest = host.guest(db, id)
  was = details_of(host, saved, guest)
  details = change.over(was)
  if (details.day, details.time) != (was.day, was.time) {
    if saved.form is not none {
      fail calls.invalid("This guest has started their form, so their checkout can't move.")
    }

    saved.leaves_at = checked_checkout(host, details, now)
    db.stays.put((house_id, id), saved)
  }

  revise(edit guest, details)
  db.guests.put((house_id, id), Private(house_id, guest))
  details_of(host, saved, guest)
}

fn revise(edit guest: Guest, details: StayDetails) {
  claim guest.address == details.address
  claim if (old guest).address is none or guest.address == (old guest).address {
    guest.code == (old guest).code
  } else {
    any access.new_code() returned fresh { guest.code == fresh }
  }

  // A stranger at the old address may have been mailed the link.
  if guest.address is not none and details.address != guest.address {
    guest.code = access.new_code()
  }

  (guest.name, guest.address) = (details.guest_name, details.address)
}

// For a link that went to the wrong person. The old one stops working.
export mutation replace_link(user: User, edit db: State, house_id: Text, id: Text) {
  var guest = access.host(db, user, house_id).guest(db, id)
  guest.code = access.new_code()
  db.guests.put((house_id, id), Private(house_id, guest))
}

export mutation remove(
  user: User,
  edit db: State,
  house_id: Text,
  id: Text,
  seen: Seen<StayDetails>,
) {
  host = access.host(db, user, house_id)
  saved = host.stay(db, id)
  seen.check_unchanged(details_of(host, saved, host.guest(db, id)))
  if saved.form is not none {
    fail calls.invalid("This guest has started their form, so they can't be removed.")
  }

  db.stays.remove((house_id, id))
  db.guests.remove((house_id, id))
  db.mailings.remove((house_id, id))
  _ = db.stops.remove_range(:under((house_id, id)))
}

fn checked_checkout(host: Host, details: StayDetails, now: Moment) -> Moment {
  wall = LocalTime { date: details.day, time: details.time }
  house_zone = house_time.zone_of(host.house.details)
  leaves_at = house_time.moment_at(house_zone, wall)
  if leaves_at + stay.closes_after <= now {
    fail calls.invalid(
      "That's over 3 days ago, so their form would be closed already.",
      field: "day",
    )
  }

  today = house_zone.to_local(now).date
  last_day = today.plus_months(3 * 12) else panic("the calendar doesn't end in 3 years")
  if details.day > last_day {
    fail calls.invalid("That's over 3 years away. Is the year right?", field: "day")
  }

  leaves_at
}
