// The figures that sum up a house, and what its next guest will be asked.
import server/backend { Now, User }
import ../share/thing_details { Days }
import ./access
import ./house_time
import ./queue { questions_per_guest }
import ./state { State }
import ./stay
import ./thing { Thing }
import ./things { ListedThing }

// How many of the things in use stand each way. `due` includes those that nobody has confirmed.
pub data Tally { confirmed: Int, due: Int, repaired: Int, faulty: Int }

pub data UpNext { thing: ListedThing, is_often_unused: Bool }
pub data Summary { tally: Tally, up_next: List<UpNext>, checkouts_a_month: Int }

export query summary(user: User, db: State, now: Now, house_id: Text) -> Summary {
  host = access.host(db, user, house_id)
  candidates = host.candidates(db, now)
  in_use = candidates.map(it => it.thing).filter(thing => not thing.is_paused)
  house_zone = house_time.zone_of(host.house.details)
  Summary {
    tally: tally(in_use, now),
    up_next: queue.next_up(candidates, now + stay.opens_before).map(candidate => UpNext {
      thing: things.listed(candidate, house_zone, now),
      is_often_unused: candidate.is_often_unused,
    }),
    checkouts_a_month: checkouts_a_month(in_use.map(thing => thing.details.every_days)),
  }
}

pub fn tally(in_use: [Thing], now: Moment) -> Tally {
  standings = in_use.map(thing => things.standing_of(thing, now))
  Tally {
    confirmed: standings.count(it => it is :confirmed),
    due: standings.count(it => it is :overdue | :unconfirmed),
    repaired: standings.count(it => it is :repaired),
    faulty: standings.count(it => it is :faulty),
  }
}

// Roughly how many guests it takes in 30 days to keep things with these intervals from falling due.
fn checkouts_a_month(intervals: [Days]) -> Int {
  thousandths = intervals.map(days => 30_000 / days)
  shared_out = thousandths.sum().ceil_div(questions_per_guest * 1_000)

  // One guest can't look at the same thing twice.
  max(shared_out, (thousandths.max() else 0).ceil_div(1_000))
}
