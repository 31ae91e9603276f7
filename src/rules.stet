// The rules that every change to the saved data has to follow. Each compares the State before a
// change with the State after it, and `State.rules` names and enforces them.
import ./state { State }

pub fn names_are_own(before: State, after: State, user_id: Str) -> Bool {
  after.names.all_changes(before.names, (id, _, _) => id == user_id)
}

pub fn hosts_change_houses(before: State, after: State, user_id: Str) -> Bool {
  after.houses.all_changes(before.houses, (_, old_house, new_house) => {
    house = new_house else return false
    previous = old_house else return house.owner_id == user_id
    previous.has_host(user_id) and house.owner_id == previous.owner_id
  })
}
