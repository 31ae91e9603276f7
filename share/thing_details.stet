// What people type about a thing in a house. A form shows the message that follows each `where`.

pub type ThingName = Text
  where not it.is_blank() and it.char_count() <= 80, "Enter a name of up to 80 characters."

pub type Room = Text where it.char_count() <= 60, "Keep the place to 60 characters."
pub type Hint = Text where it.char_count() <= 200, "Keep this to 200 characters."
pub type Note = Text where it.char_count() <= 1_000, "Keep the note to 1,000 characters."
pub type Days = Int where 1 <= it <= 3_650, "Choose from 1 to 3,650 days."

pub data ThingDetails { name: ThingName, room: Room = "", hint: Hint = "", every_days: Days }

// What a guest says about a thing.
pub table Verdict | label: Str {
  fine            | "Fine"
  faulty          | "Faulty"
  unused          | "Didn't use it"
}
