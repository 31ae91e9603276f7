// Plain values for tests to start from. None of these needs a server.
import email { Email }
import time
import ../../share/house_details { HouseDetails }
import ../../share/stay_details { StayDetails }
import ../../share/thing_details { Days, ThingDetails }
import ../thing { Condition, Thing }

pub fn house_named(name: Str, time_zone: Str = "UTC") -> HouseDetails {
  usual_checkout = time.TimeOfDay { hour: 11, minute: 0, second: 0, ms: 0 }
  HouseDetails { name, time_zone, usual_checkout }
}

// A list that's one longer than a guest's form.
pub const four_things: [Str] = ["Drain", "Light", "Grill", "Tap"]

pub fn on_day(number: Int) -> Moment { Moment.epoch() + 24h * number }

// A thing that was listed on day 0.
pub fn thing_with(
  every_days: Days = 30,
  confirmed: Int? = none,
  condition: Condition = :sound,
) -> Thing {
  Thing {
    details: ThingDetails { name: "Shower drain", every_days },
    listed_at: on_day(0),
    confirmed_at: confirmed.map(on_day),
    condition,
  }
}

// Unless this says otherwise, they check out two hours after a scene begins.
pub fn leaving(
  guest_name: Str,
  day: Str = "2027-03-01",
  at: Str = "11:00",
  address: Str? = none,
) -> StayDetails {
  StayDetails {
    guest_name,
    day: time.Date.parse(day) else panic("that isn't a date"),
    time: time.TimeOfDay.parse(at) else panic("that isn't a time"),
    address: address.map(as_email),
  }
}

pub fn as_email(text: Str) -> Email { Email.read(text) else panic("that isn't an address") }

// They all check out on one day. The first is "guest1", at guest1@example.com.
pub fn many_bookings(count: Int, name: Str = "guest", day: Str = "2027-03-01") -> Text {
  List.filled_by(count, i => "{name}{i + 1}, {day}, 11:00, {name}{i + 1}@example.com").join("\n")
}
