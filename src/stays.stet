// A house's guests, as its hosts see and change them.
import calls { Edit, Seen }
import time
import zone { LocalTime }
import server/backend { Now, Tx, User }
import server/private_rows { Private }
import ../share/stay_details { StayDetails }
import ../share/thing_details { Verdict }
import ./access { Host }
import ./house_time
import ./mail_status
import ./state { State }
import ./stay { Guest, Stay }

pub type Phase = stay.Phase
pub type MailStatus = mail_status.MailStatus

pub data Asked { key thing_id: Text, name: Text, verdict: Verdict?, note: Text }

// `asked` is empty until the guest starts their form.
pub data ListedStay {
  key id: Text,
  details: StayDetails,
  phase: Phase,
  code: Text,
  mail: MailStatus,
  asked: List<Asked>,
}

// `stays` are those whose forms haven't closed, the soonest first. The rest is for a new one.
pub data CurrentStays { stays: List<ListedStay>, next_day: time.Date, usual_time: time.TimeOfDay }

// `next` is what to pass as `before` for the following page, if there is one.
pub data PastStays { stays: List<ListedStay>, next: Text? }

const page_size = 20

fn listed(db: State, host: Host, id: Str, now: Moment) -> ListedStay {
  (saved, guest) = (host.stay(db, id), host.guest(db, id))
  ListedStay {
    id,
    details: details_of(host, saved, guest),
    phase: saved.phase(now),
    code: guest.code,
    mail: mail_status.status_of(db, (host.house_id, id), saved, guest, now),
    asked: saved.questions().map(question => {
      answer = host.answer(db, question.thing_id, id)
      Asked {
        thing_id: question.thing_id,
        name: question.name,
        verdict: answer?.verdict,
        note: answer?.note else "",
      }
    }),
  }
}

fn details_of(host: Host, saved: Stay, guest: Guest) -> StayDetails {
  wall = house_time.zone_of(host.house.details).to_local(saved.leaves_at)
  StayDetails { guest_name: guest.name, day: wall.date, time: wall.time, address: guest.address }
}

export query current(user: User, db: State, now: Now, house_id: Text) -> CurrentStays {
  host = access.host(db, user, house_id)
  next = house_time.next_usual_checkout(host.house.details, now)
  CurrentStays {
    stays: host.current_stay_ids(db, now).map(id => listed(db, host, id, now)),
    next_day: next.date,
    usual_time: next.time,
  }
}

export query past(user: User, db: State, now: Now, house_id: Text, before: Text?) -> PastStays {
  host = access.host(db, user, house_id)
  page = host.past_stay_ids(db, now, before else "", page_size)
  PastStays { stays: page.items.map(id => listed(db, host, id, now)), next: page.next }
}

// Returns the new stay's id.
export mutation add(
  user: User,
  edit db: State,
  edit tx: Tx,
  house_id: Text,
  details: StayDetails,
) -> Text {
  leaves_at = checked_checkout(access.host(db, user, house_id), details, tx.now)
  save_new(edit db, edit tx, house_id, details, leaves_at)
}

pub fn save_new(
  edit db: State,
  edit tx: Tx,
  house_id: Str,
  details: StayDetails,
  leaves_at: Moment,
) -> Text {
  id = tx.new_id()
  db.stays.insert((house_id, id), Stay { leaves_at })
  guest = Guest { name: details.guest_name, code: access.new_code(), address: details.address }
  db.guests.insert((house_id, id), Private(house_id, guest))
  id
}

export mutation update(
  user: User,
  edit db: State,
  now: Now,
  house_id: Text,
  id: Text,
  change: Edit<StayDetails>,
) -> StayDetails {
  host = access.host(db, user, house_id)
  var saved = host.stay(db, id), guest = host.guest(db, id)
  was = details_of(host, saved, guest)
  details = change.over(was)
  if (details.day, details.time) != (was.day, was.time) {
    if saved.form is not none {
      fail calls.invalid("This guest has started their form, so their checkout can't move.")
    }

    saved.leaves_at = checked_checkout(host, details, now)
    db.stays.put((house_id, id), saved)
  }

  revise(edit guest, details)
  db.guests.put((house_id, id), Private(house_id, guest))
  details_of(host, saved, guest)
}

fn revise(edit guest: Guest, details: StayDetails) {
  claim guest.address == details.address
  claim if (old guest).address is none or guest.address == (old guest).address {
    guest.code == (old guest).code
  } else {
    any access.new_code() returned fresh { guest.code == fresh }
  }

  // A stranger at the old address may have been mailed the link.
  if guest.address is not none and details.address != guest.address {
    guest.code = access.new_code()
  }

  (guest.name, guest.address) = (details.guest_name, details.address)
}

// For a link that went to the wrong person. The old one stops working.
export mutation replace_link(user: User, edit db: State, house_id: Text, id: Text) {
  var guest = access.host(db, user, house_id).guest(db, id)
  guest.code = access.new_code()
  db.guests.put((house_id, id), Private(house_id, guest))
}

export mutation remove(
  user: User,
  edit db: State,
  house_id: Text,
  id: Text,
  seen: Seen<StayDetails>,
) {
  host = access.host(db, user, house_id)
  saved = host.stay(db, id)
  seen.check_unchanged(details_of(host, saved, host.guest(db, id)))
  if saved.form is not none {
    fail calls.invalid("This guest has started their form, so they can't be removed.")
  }

  db.stays.remove((house_id, id))
  db.guests.remove((house_id, id))
  db.mailings.remove((house_id, id))
  _ = db.stops.remove_range(:under((house_id, id)))
}

// Returns the moment of this checkout, or fails if a host may not enter it.
pub fn checked_checkout(host: Host, details: StayDetails, now: Moment) -> Moment {
  wall = LocalTime { date: details.day, time: details.time }
  house_zone = house_time.zone_of(host.house.details)
  leaves_at = house_time.moment_at(house_zone, wall)
  if leaves_at + stay.closes_after <= now {
    fail calls.invalid(
      "That's over 3 days ago, so their form would be closed already.",
      field: "day",
    )
  }

  today = house_zone.to_local(now).date
  last_day = today.plus_months(3 * 12) else panic("the calendar doesn't end in 3 years")
  if details.day > last_day {
    fail calls.invalid("That's over 3 years away. Is the year right?", field: "day")
  }

  leaves_at
}
