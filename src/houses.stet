// A host's houses, and their settings.
import calls { Edit }
import tzdata
import zone { Zone }
import server/backend { Now, Tx, User }
import ../share/house_details { HouseDetails }
import ./access
import ./house_time { zone_of }
import ./overview { Tally }
import ./state { House, State }
import ./stay { Stay }

pub data ListedHouse { key id: Text, name: Text, tally: Tally }

export query list(user: User, db: State, now: Now) -> List<ListedHouse> {
  access.hosted_houses(db, user).map(host => ListedHouse {
    id: host.house_id,
    name: host.house.details.name,
    tally: overview.tally(host.things_in_use(db), now),
  })
}

export query details(user: User, db: State, house_id: Text) -> HouseDetails {
  access.host(db, user, house_id).house.details
}

export query time_zones(_user: User) -> List<Text> { tzdata.names() }

// Returns the new house's id.
export mutation add(user: User, edit db: State, edit tx: Tx, details: HouseDetails) -> Text {
  check_time_zone(details.time_zone)
  id = tx.new_id()
  db.houses.insert(id, House { details, owner_id: user.id })
  id
}

export mutation update(
  user: User,
  edit db: State,
  edit tx: Tx,
  house_id: Text,
  change: Edit<HouseDetails>,
) -> HouseDetails {
  var house = access.host(db, user, house_id).house
  was = copy house.details
  house.details = change.over(was)
  check_time_zone(house.details.time_zone)
  db.houses.put(house_id, house)
  if house.details.time_zone != was.time_zone {
    keep_checkout_hours(edit db, house_id, zone_of(was), zone_of(house.details), tx.now)
  }

  house.details
}

// The host typed each checkout by the clock at the house, whichever zone they had chosen for it.
fn keep_checkout_hours(edit db: State, house_id: Str, old_zone: Zone, new_zone: Zone, now: Moment) {
  keys = db.stays.keys_in(:under(house_id))
  spec before = db
  for done, key in keys {
    invariant every other: (Text, Text) {
      other.0 == house_id or identical(db.stays.row(other), before.stays.row(other))
    }

    invariant every other: (Text, Text) {
      if keys[..done].has(other)
          and before.stays.row(other) is some(was)
          and is_to_start(was, now) {
        db.stays.row(other) == Stay { leaves_at: same_hour(was.leaves_at, old_zone, new_zone) }
      } else {
        identical(db.stays.row(other), before.stays.row(other))
      }
    }

    var saved = db.stays.get(key) else panic("its key was just listed")
    if not is_to_start(saved, now) { continue }
    saved.leaves_at = same_hour(saved.leaves_at, old_zone, new_zone)
    db.stays.put(key, saved)
  }
}

fn is_to_start(saved: Stay, now: Moment) -> Bool {
  saved.form is none and saved.phase(now) is not :closed
}

fn same_hour(moment: Moment, old_zone: Zone, new_zone: Zone) -> Moment {
  house_time.moment_at(new_zone, old_zone.to_local(moment))
}

fn check_time_zone(name: Str) {
  if tzdata.load(name) is none {
    fail calls.invalid("Choose a time zone from the list.", field: "time_zone")
  }
}
