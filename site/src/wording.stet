// How the hosts' screens put intervals and due dates into words.
import ../../src/things { ListedThing }

pub table interval(days: Int) -> Text {
  1    => "Every day"
  7    => "Every week"
  14   => "Every 2 weeks"
  365  => "Every year"
  else => "Every {days} days"
}

pub fn due(thing: ListedThing) -> Text {
  if thing.confirmed_at is none or thing.days_left == 0 { return "Due now" }
  days = thing.days_left.abs().with_noun("day", "days")
  if thing.days_left < 0 { "{days} overdue" } else { "Due in {days}" }
}
