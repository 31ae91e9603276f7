// The small pieces that show how a thing is doing.
import icons { Icon }
import locale
import ../../src/things { ListedThing, Standing }
import ./wording

pub table label_of(standing: Standing) -> Str {
  :faulty      => "Faulty"
  :repaired    => "Repaired"
  :overdue     => "Overdue"
  :unconfirmed => "Unchecked"
  :confirmed   => "Fine"
}

pub view StandingBadge(standing: Standing) {
  <span class="badge standing {standing.name}">{label_of(standing)}</span>
}

pub view FlagBadge() {
  <span class="badge primary flagged"><Icon name={icons.flag}/>"Flagged"</span>
}

// This counts days, since "1 week ago" would look wrong beside "Every 10 days" and "2 days
// overdue".
pub view LastConfirmed(thing: ListedThing) {
  if thing.confirmed_at is some(moment) {
    <time datetime="{moment}" title={locale.date_time(moment)}>
      {wording.days_ago(thing.details.every_days - thing.days_left)}
    </time>
  } else {
    <span class="muted">"Never"</span>
  }
}

// The bar is full when a thing has just been confirmed, and runs out as it falls due.
pub view NextLook(thing: ListedThing) {
  live percent_left = (thing.days_left * 100).ceil_div(thing.details.every_days).clamp(0, 100)

  match thing.standing {
    :faulty => <span class="danger">"After a repair"</span>
    :repaired => <span class="primary">"With the next guest"</span>
    :overdue | :unconfirmed | :confirmed => {
      <span class="next-look {thing.standing.name}">
        <span class="gauge" aria-hidden="true"><span style.width="{@percent_left}%"></span></span>
        {wording.due(thing)}
      </span>
      if thing.rests_until is some(day) {
        <small class="resting">"Resting until {locale.date(day)}"</small>
      }
    }
  }
}
