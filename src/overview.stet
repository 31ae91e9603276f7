// The figures that sum up a house, and what its next guest will be asked.
import server/backend { Now, User }
import ../share/thing_details { Days }
import ./access { Host }
import ./house_time
import ./queue { Entry, questions_per_guest }
import ./rest
import ./state { State }
import ./things { ListedThing }
import ./stay

// How many of the things in use stand each way. `due` includes those that nobody has confirmed.
pub data Tally { confirmed: Int, due: Int, repaired: Int, faulty: Int }

pub data UpNext { thing: ListedThing, is_often_unused: Bool }
pub data Summary { tally: Tally, up_next: List<UpNext>, checkouts_a_month: Int }

export query summary(user: User, db: State, now: Now, house_id: Text) -> Summary {
  host = access.host(db, user, house_id)
  entries = host.things(db)
  house_zone = house_time.zone_of(host.house.details)
  Summary {
    tally: tally(entries, now),
    up_next: queue.next_up(host.candidates(db, now), now + stay.opens_before).map(entry => UpNext {
      thing: things.listed(entry, house_zone, now),
      is_often_unused: is_often_unused(db, host, entry.id),
    }),
    checkouts_a_month: checkouts_a_month(in_use(entries).map(it => it.thing.details.every_days)),
  }
}

fn in_use(entries: [Entry]) -> List<Entry> { entries.filter(entry => not entry.thing.is_paused) }

pub fn tally(entries: [Entry], now: Moment) -> Tally {
  standings = in_use(entries).map(entry => things.standing_of(entry.thing, now))
  Tally {
    confirmed: standings.count(it => it is :confirmed),
    due: standings.count(it => it is :overdue | :unconfirmed),
    repaired: standings.count(it => it is :repaired),
    faulty: standings.count(it => it is :faulty),
  }
}

fn is_often_unused(db: State, host: Host, thing_id: Str) -> Bool {
  latest = host.latest_answers(db, thing_id, rest.unused_streak)
  rest.is_often_unused(latest.map(((_, answer)) => answer))
}

// Roughly how many guests it takes in 30 days to keep things with these intervals from falling due.
fn checkouts_a_month(intervals: [Days]) -> Int {
  thousandths = intervals.map(days => 30_000 / days)
  shared_out = thousandths.sum().ceil_div(questions_per_guest * 1_000)

  // One guest can't look at the same thing twice.
  max(shared_out, (thousandths.max() else 0).ceil_div(1_000))
}
