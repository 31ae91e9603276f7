// What a host types about a house. A form shows the message that follows each `where`.
import time

pub type HouseName = Text
  where not it.is_blank() and it.char_count() <= 80, "Enter a name of up to 80 characters."

pub type Welcome = Text where it.char_count() <= 500, "Keep the welcome to 500 characters."

pub data HouseDetails {
  name: HouseName,
  // A name such as "Europe/Lisbon". The host lives far away, so their own zone won't do.
  time_zone: Text,
  usual_checkout: time.TimeOfDay,
  welcome: Welcome = "",
}
