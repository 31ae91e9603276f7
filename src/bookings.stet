// Reads the bookings that a host has pasted, one to a line.
import calls
import email { Email }
import time
import unicode
import ../share/stay_details { GuestName, StayDetails, max_pasted }

// A line that isn't blank. Its fields have been trimmed.
pub data Line { number: Int, fields: List<Text> }

pub fn lines_of(text: Str) -> List<Line> {
  var lines = List<Line>()
  for i, line in text.lines() {
    if unicode.trim(line).is_empty() { continue }
    if lines.size == max_pasted {
      fail calls.invalid("Paste up to {max_pasted} bookings at a time.", field: "text")
    }

    separator: u8 = if line.has('\t') { '\t' } else { ',' }
    fields = line.split(separator).list().map(field => Text(unicode.trim(field)))
    lines.push(Line { number: i + 1, fields })
  }

  lines
}

// A missing field is the same as a blank one.
fn Line.field(self, position: Int) -> Text { @fields.get(position) else "" }

// Two bookings are the same if this is.
pub data Identity { name_key: Text, day: time.Date }

pub fn identity_of(name: Str, day: time.Date) -> Identity {
  Identity { name_key: unicode.name_key(name), day }
}

// A line has one even if the rest of it is malformed.
pub fn Line.identity(self) -> Identity? { identity_of(@field(0), try time.Date.parse(@field(1))) }

// Fails with the first thing that's wrong with the line.
pub fn Line.details(self, usual_time: time.TimeOfDay) -> StayDetails {
  guest_name =
    GuestName.of(@field(0)) else fail calls.invalid("Begin with a name of up to 80 characters.")
  day = time.Date.parse(@field(1))
    else fail calls.invalid("There's no such day. After the name, give one such as 2027-03-10.")

  var details = StayDetails { guest_name, day, time: usual_time }
  if not @field(2).is_empty() {
    details.time = parse_time(@field(2)) else fail calls.invalid(
      "There's no such time. After the day, give one such as 09:30, or leave it blank."
    )
  }

  if not @field(3).is_empty() {
    address = Email.read(@field(3)) else fail calls.invalid("That email address is malformed.")
    details.address = address
  }

  if @fields.size > 4 and @fields[4..].any(extra => not extra.is_empty()) {
    fail calls.invalid("There are too many fields. Nothing can follow the address.")
  }

  details
}

// A spreadsheet writes 09:30 as 9:30.
fn parse_time(text: Str) -> time.TimeOfDay? {
  padding = if text.find(':') == 1 { "0" } else { "" }
  time.TimeOfDay.parse("{padding}{text}")
}
