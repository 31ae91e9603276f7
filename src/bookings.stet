// Adds the bookings that a host has pasted, one to a line.
import calls
import email { Email }
import time
import unicode
import server/backend { Tx, User }
import ../share/stay_details { GuestName, StayDetails, max_pasted }
import ./access { Host }
import ./house_time
import ./state { State }
import ./stays

pub data BadLine { key number: Int, text: Text, reason: Text }
pub type Pasted = done(added: Int, skipped: Int) | refused(List<BadLine>)

export mutation paste(
  user: User,
  edit db: State,
  edit tx: Tx,
  house_id: Text,
  text: Text,
) -> Pasted {
  claim only_adds_stays(old db, db, house_id)
  claim if succeeds and result is :done(added, _) {
    db.stays.size() == (old db).stays.size() + added
  } else {
    identical(db, old db)
  }

  host = access.host(db, user, house_id)
  lines = lines_of(text)
  (good, bad) = check_lines(host, new_lines(db, host, lines), tx.now)
  if not bad.is_empty() { return :refused(bad) }
  for done, (details, leaves_at) in good {
    invariant only_adds_stays(old db, db, house_id)
    invariant db.stays.size() == (old db).stays.size() + done

    _ = stays.save_new(edit db, edit tx, house_id, details, leaves_at)
  }

  :done(added: good.size, skipped: lines.size - good.size)
}

// Every stay that there was is as it was. Each new one is at this house, and hasn't started.
spec fn only_adds_stays(before: State, after: State, house_id: Str) -> Bool {
  identical(after, State { ..before, stays: after.stays, guests: after.guests })
    and every key: (Text, Text) {
      (identical(after.stays.row(key), before.stays.row(key))
          and identical(after.guests.row(key), before.guests.row(key)))
        or (key.0 == house_id
          and before.stays.row(key) is none
          and before.guests.row(key) is none
          and after.stays.row(key) is some(added)
          and added.form is none
          and after.guests.row(key)?.owner == house_id)
    }
}

// Leaves out each line that repeats an earlier one, or a stay at the house.
fn new_lines(db: State, host: Host, lines: [Line]) -> List<Line> {
  var known = booked_near(db, host, lines.filter_map(line => line.identity()?.day))
  var kept = List<Line>()
  for line in lines {
    if line.identity() is some(identity) and not known.add(identity) { continue }
    kept.push(line)
  }

  kept
}

// This has every stay on these days, since no house's clock is a whole day from UTC.
fn booked_near(db: State, host: Host, days: [time.Date]) -> Set<Identity> {
  house_zone = house_time.zone_of(host.house.details)
  var booked = Set<Identity>()
  for day in Set.of(days) {
    for id in host.stay_ids_leaving(db, day.start_of_day() - 24h, day.start_of_day() + 48h) {
      wall = house_zone.to_local(host.stay(db, id).leaves_at)
      booked.add(identity_of(host.guest(db, id).name, wall.date))
    }
  }

  booked
}

// Each good line comes with the moment of its checkout.
fn check_lines(
  host: Host,
  lines: [Line],
  now: Moment,
) -> (List<(StayDetails, Moment)>, List<BadLine>) {
  var good = List<(StayDetails, Moment)>(), bad = List<BadLine>()
  for line in lines {
    {
      details = line.details(host.house.details.usual_checkout)
      good.push((details, stays.checked_checkout(host, details, now)))
    } catch refusal {
      bad.push(BadLine {
        number: line.number,
        text: line.fields.join(", "),
        reason: refusal.message,
      })
    }
  }

  (good, bad)
}

// ## Reading the lines

// A line that isn't blank. Its fields have been trimmed.
data Line { number: Int, fields: List<Text> }

fn lines_of(text: Str) -> List<Line> {
  var lines = List<Line>()
  for i, line in text.lines() {
    if unicode.trim(line).is_empty() { continue }
    if lines.size == max_pasted {
      fail calls.invalid("Paste up to {max_pasted} bookings at a time.", field: "text")
    }

    separator: u8 = if line.has('\t') { '\t' } else { ',' }
    fields = line.split(separator).list().map(field => Text(unicode.trim(field)))
    lines.push(Line { number: i + 1, fields })
  }

  lines
}

// A missing field is the same as a blank one.
fn Line.field(self, position: Int) -> Text { @fields.get(position) else "" }

// Two bookings are the same if this is.
data Identity { name_key: Text, day: time.Date }

fn identity_of(name: Str, day: time.Date) -> Identity {
  Identity { name_key: unicode.name_key(name), day }
}

// A line has one even if the rest of it is malformed.
fn Line.identity(self) -> Identity? { identity_of(@field(0), try time.Date.parse(@field(1))) }

// Fails with the first thing that's wrong with the line.
fn Line.details(self, usual_time: time.TimeOfDay) -> StayDetails {
  guest_name =
    GuestName.of(@field(0)) else fail calls.invalid("Begin with a name of up to 80 characters.")
  day = time.Date.parse(@field(1))
    else fail calls.invalid("There's no such day. After the name, give one such as 2027-03-10.")

  var details = StayDetails { guest_name, day, time: usual_time }
  if not @field(2).is_empty() {
    details.time = parse_time(@field(2)) else fail calls.invalid(
      "There's no such time. After the day, give one such as 09:30, or leave it blank."
    )
  }

  if not @field(3).is_empty() {
    address = Email.read(@field(3)) else fail calls.invalid("That email address is malformed.")
    details.address = address
  }

  if @fields.size > 4 and @fields[4..].any(extra => not extra.is_empty()) {
    fail calls.invalid("There are too many fields. Nothing can follow the address.")
  }

  details
}

// A spreadsheet writes 09:30 as 9:30.
fn parse_time(text: Str) -> time.TimeOfDay? {
  padding = if text.find(':') == 1 { "0" } else { "" }
  time.TimeOfDay.parse("{padding}{text}")
}
