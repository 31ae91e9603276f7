// Proves that someone who doesn't host a house is told nothing about it. Nothing calls this code.
import calls { Edit, Seen }
import server/backend { Now, Tx, User }
import ../share/fault { FaultSummary }
import ../share/house_details { HouseDetails }
import ../share/stay_details { StayDetails }
import ../share/thing_details { Note, ThingDetails }
import ./bookings
import ./cohosts
import ./guest_privacy { outcome }
import ./history
import ./houses
import ./overview
import ./repairs
import ./state { State }
import ./stays
import ./things

// Every export that takes a house's id, with its other arguments. Add a case for each new one.
pub type HouseCall =
  | house_details
  | update_house(Edit<HouseDetails>)
  | summary
  | list_things
  | one_thing(id: Text)
  | thing_history(id: Text)
  | add_thing(ThingDetails)
  | update_thing(id: Text, change: Edit<ThingDetails>)
  | set_paused(id: Text, is_paused: Bool)
  | set_flagged(id: Text, is_flagged: Bool)
  | delete_thing(id: Text, seen: Seen<ThingDetails>)
  | repairs_needed
  | record_repair(seen: Seen<FaultSummary>, note: Note)
  | current_stays
  | past_stays(before: Text?)
  | add_stay(StayDetails)
  | paste_stays(text: Text)
  | update_stay(id: Text, change: Edit<StayDetails>)
  | replace_link(id: Text)
  | remove_stay(id: Text, seen: Seen<StayDetails>)
  | team
  | invite
  | withdraw_invitation
  | remove_cohost(id: Text)

fn make_call(user: User, edit db: State, edit tx: Tx, now: Now, house_id: Text, call: HouseCall) {
  match call {
    :house_details => _ = houses.details(user, db, house_id)
    :update_house(change) => _ = houses.update(user, edit db, edit tx, house_id, change)
    :summary => _ = overview.summary(user, db, now, house_id)
    :list_things => _ = things.list(user, db, now, house_id)
    :one_thing(id) => _ = things.one(user, db, now, house_id, id)
    :thing_history(id) => _ = history.of_thing(user, db, house_id, id)
    :add_thing(details) => _ = things.add(user, edit db, edit tx, house_id, details)
    :update_thing(id, change) => _ = things.update(user, edit db, house_id, id, change)
    :set_paused(id, is_paused) => things.set_paused(user, edit db, house_id, id, is_paused)
    :set_flagged(id, is_flagged) =>
      things.set_flagged(user, edit db, edit tx, house_id, id, is_flagged)
    :delete_thing(id, seen) => things.delete(user, edit db, house_id, id, seen)
    :repairs_needed => _ = repairs.needed(user, db, house_id)
    :record_repair(seen, note) => repairs.record(user, edit db, edit tx, house_id, seen, note)
    :current_stays => _ = stays.current(user, db, now, house_id)
    :past_stays(before) => _ = stays.past(user, db, now, house_id, before)
    :add_stay(details) => _ = stays.add(user, edit db, edit tx, house_id, details)
    :paste_stays(text) => _ = bookings.paste(user, edit db, edit tx, house_id, text)
    :update_stay(id, change) => _ = stays.update(user, edit db, now, house_id, id, change)
    :replace_link(id) => stays.replace_link(user, edit db, house_id, id)
    :remove_stay(id, seen) => stays.remove(user, edit db, house_id, id, seen)
    :team => _ = cohosts.team(user, db, now, house_id)
    :invite => _ = cohosts.invite(user, edit db, edit tx, house_id)
    :withdraw_invitation => cohosts.withdraw(user, edit db, house_id)
    :remove_cohost(id) => cohosts.remove(user, edit db, house_id, id)
  }
}

// The two States may differ in everything, including whether the house exists.
pub fn strangers_get_the_same_refusal(
  user: User,
  edit one: State,
  edit other: State,
  edit tx: Tx,
  now: Now,
  house_id: Text,
  call: HouseCall,
) -> ProofOnly<Bool> fails nothing {
  claim result

  if one.is_host(user.id, house_id) or other.is_host(user.id, house_id) { return proof_only(true) }
  first = outcome(() => make_call(user, edit one, edit tx, now, house_id, call))
  second = outcome(() => make_call(user, edit other, edit tx, now, house_id, call))
  proof_only(first is :refused(_) and identical(first, second))
}
