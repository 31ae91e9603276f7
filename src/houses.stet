// A host's houses, and their settings.
import calls { Edit }
import tzdata
import server/backend { Now, Tx, User }
import ../share/house_details { HouseDetails }
import ./access
import ./overview { Tally }
import ./state { House, State }

pub data ListedHouse { key id: Text, name: Text, tally: Tally }

export query list(user: User, db: State, now: Now) -> List<ListedHouse> {
  access.hosted_houses(db, user).map(host => ListedHouse {
    id: host.house_id,
    name: host.house.details.name,
    tally: overview.tally(host.things(db), now),
  })
}

export query details(user: User, db: State, house_id: Text) -> HouseDetails {
  access.host(db, user, house_id).house.details
}

export query time_zones(_user: User) -> List<Text> { tzdata.names() }

// Returns the new house's id.
export mutation add(user: User, edit db: State, edit tx: Tx, details: HouseDetails) -> Text {
  check_time_zone(details.time_zone)
  id = tx.new_id()
  db.houses.insert(id, House { details, owner_id: user.id })
  id
}

export mutation update(
  user: User,
  edit db: State,
  house_id: Text,
  change: Edit<HouseDetails>,
) -> HouseDetails {
  var house = access.host(db, user, house_id).house
  house.details = change.over(house.details)
  check_time_zone(house.details.time_zone)
  db.houses.put(house_id, house)
  house.details
}

fn check_time_zone(name: Str) {
  if tzdata.load(name) is none {
    fail calls.invalid("Choose a time zone from the list.", field: "time_zone")
  }
}
