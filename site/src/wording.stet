// The phrases that the hosts' screens put together.
import locale
import ../../src/overview { Tally }
import ../../src/stays { MailStatus }
import ../../src/things { ListedThing }

pub table interval(days: Int) -> Text {
  1    => "Every day"
  7    => "Every week"
  14   => "Every 2 weeks"
  365  => "Every year"
  else => "Every {days} days"
}

pub fn days_ago(days: Int) -> Text {
  if days < 1 { "In the last day" } else { "{days.with_noun("day", "days")} ago" }
}

pub fn due(thing: ListedThing) -> Text {
  if thing.confirmed_at is none or thing.days_left == 0 { return "Due now" }
  days = thing.days_left.abs().with_noun("day", "days")
  if thing.days_left < 0 { "{days} overdue" } else { "Due in {days}" }
}

pub fn reason_to_ask(thing: ListedThing) -> Text {
  if thing.is_flagged { return "Flagged to ask next" }
  match thing.standing {
    :repaired => "To check the repair"
    :faulty => "There's nothing else to ask"
    :unconfirmed => "Never confirmed"
    :overdue | :confirmed => due(thing)
  }
}

pub fn confirmed_share(tally: Tally) -> Text {
  total = tally.confirmed + tally.due + tally.repaired + tally.faulty
  if total == 0 { return "Nothing to check yet" }
  "{tally.confirmed} of {total.with_noun("thing", "things")} confirmed on time"
}

pub fn mail(status: MailStatus, time_zone: Str) -> Text {
  match status {
    :no_address => "No address"
    :stopped => "Mail stopped by the guest"
    :due(at) => "Mail due {locale.date_time(at, zone: time_zone)}"
    :due_now => "Mail due now"
    :nothing_to_ask => "Mail due once a thing is in use"
    :mailed(at) => "Link mailed {locale.date_time(at, zone: time_zone)}"
    :reminded(at) => "Reminder mailed {locale.date_time(at, zone: time_zone)}"
    :refused => "Mail refused. Check the address."
    :finished_unmailed => "Finished without mail"
    :closed_unmailed => "Closed without mail"
  }
}

pub fn message_to_guest(name: Str, link: Str) -> Text {
  request =
    "Before you go, could you answer three quick questions about the house? It takes a minute."
  "Hi {name}, thanks for staying! {request}\n\n{link}"
}
