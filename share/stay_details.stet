// What a host types about a guest's stay.
import email { Email }
import time

pub type GuestName = Text
  where not it.is_blank() and it.char_count() <= 80, "Enter a name of up to 80 characters."

// The day and the time are those of checkout, by the clock at the house.
pub data StayDetails {
  guest_name: GuestName,
  day: time.Date,
  time: time.TimeOfDay,
  address: Email? = none,
}

// How many bookings a host can paste at once.
pub const max_pasted = 200
