// Who may see and do what. Queries and mutations get their rows from here, and don't test the
// caller themselves.
import calls
import server/backend { User }
import server/private_rows
import server/store
import ./queue { Entry }
import ./state { House, State }
import ./stay { Guest, Stay }
import ./thing { Thing }

// A caller who hosts one house. Only this module can make one, so an export can't skip the check.
pub check Host { pub readonly house_id: Text, pub readonly house: House }

// A stranger is told the same whether or not the house exists.
pub fn host(db: State, user: User, house_id: Str) -> Host {
  claim succeeds == (db.houses.row(house_id) is some(saved) and saved.owner_id == user.id)
  claim if succeeds {
    result.house_id == house_id and db.houses.row(house_id) == result.house
  }

  if db.houses.get(house_id) is some(house) and house.has_host(user.id) {
    return Host { house_id, house }
  }

  fail calls.not_found("That house isn't one of yours.")
}

pub fn hosted_houses(db: State, user: User) -> List<Host> {
  db.houses.all_with_key(it => it.host, user.id).keys().map(id => host(db, user, id))
}

// These are in the order that they were listed.
pub fn Host.things(self, db: State) -> List<Entry> {
  db.things.all().under(@house_id).map(row => Entry { id: row.key().1, thing: row.value() })
}

pub fn Host.thing(self, db: State, id: Str) -> Thing {
  db.things.get((@house_id, id)) else fail calls.not_found("That's no longer on the list.")
}

pub fn Host.stay(self, db: State, id: Str) -> Stay {
  db.stays.get((@house_id, id)) else fail calls.not_found("That guest has been removed.")
}

pub fn Host.guest(self, db: State, stay_id: Str) -> Guest {
  claim if succeeds { db.guests.row((@house_id, stay_id))?.owner == @house_id }

  stored =
    db.guests.get((@house_id, stay_id)) else fail calls.not_found("That guest has been removed.")
  stored.read(private_rows.read_as(@house_id))
    else panic("a guest belongs to the house in their key")
}

// The stays whose forms haven't closed, the soonest first.
pub fn Host.current_stay_ids(self, db: State, now: Moment) -> List<Text> {
  by_checkout = db.stays.all_by(it => it.checkout).under(@house_id)
  by_checkout.after((@house_id, now - stay.closes_after)).map(row => row.key().1)
}

// The others, the latest first.
pub fn Host.past_stay_ids(
  self,
  db: State,
  now: Moment,
  cursor: Str,
  limit: Int,
) -> store.Page<Text> {
  by_checkout = db.stays.all_by(it => it.checkout).under(@house_id)
  closed = by_checkout.through((@house_id, now - stay.closes_after))
  closed.reversed().page(cursor, limit, (key, _) => some(copy key.1))
}
