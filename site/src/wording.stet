// The phrases that the hosts' screens put together.
import ../../src/things { ListedThing }

pub table interval(days: Int) -> Text {
  1    => "Every day"
  7    => "Every week"
  14   => "Every 2 weeks"
  365  => "Every year"
  else => "Every {days} days"
}

pub fn due(thing: ListedThing) -> Text {
  if thing.confirmed_at is none or thing.days_left == 0 { return "Due now" }
  days = thing.days_left.abs().with_noun("day", "days")
  if thing.days_left < 0 { "{days} overdue" } else { "Due in {days}" }
}

pub fn message_to_guest(name: Str, link: Str) -> Text {
  request =
    "Before you go, could you answer three quick questions about the house? It takes a minute."
  "Hi {name}, thanks for staying! {request}\n\n{link}"
}
