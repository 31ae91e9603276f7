// Who may see and do what. Queries and mutations get their rows from here, and don't test the
// caller themselves.
import calls
import codec
import sha256
import server/backend { User }
import server/private_rows
import server/store
import ../share/house_details { HouseDetails }
import ../share/stay_details { GuestName }
import ./answers
import ./queue { Candidate }
import ./state { House, Invitation, State }
import ./stay { AddressHash, Answer, Guest, LinkHash, Stay }
import ./thing { Repair, Thing }

// The secret in a guest's link or an invitation.
pub fn new_code() -> Text { codec.hex(Random.bytes(16)) }

// ## Hosts

// A caller who hosts one house. Only this module can make one, so an export can't skip the check.
pub check Host { pub readonly house_id: Text, pub readonly house: House, user_id: Text }

// A stranger is told the same whether or not the house exists.
pub fn host(db: State, user: User, house_id: Str) -> Host {
  claim succeeds == db.is_host(user.id, house_id)
  claim if succeeds {
    result.house_id == house_id and db.houses.row(house_id) == result.house
  }

  if db.houses.get(house_id) is some(house) and db.is_host(user.id, house_id) {
    return Host { house_id, house, user_id: user.id }
  }

  fail calls.not_found("That house isn't one of yours.")
}

pub fn hosted_houses(db: State, user: User) -> List<Host> {
  owned = db.houses.all_with_key(it => it.owner, user.id).keys()
  cohosted = db.cohosts.all_with_key(it => it.account, user.id).map(row => row.key().0)
  (owned + cohosted).map(id => host(db, user, id))
}

// Each comes with its id.
pub fn Host.things(self, db: State) -> List<(Text, Thing)> { db.things_at(@house_id) }

// This is for when their turns don't matter, since a Candidate takes a look at its thing's answers.
pub fn Host.things_in_use(self, db: State) -> List<Thing> {
  db.things.all().under(@house_id).values().filter(thing => not thing.is_paused)
}

pub fn Host.candidates(self, db: State, now: Moment) -> List<Candidate> {
  queue.candidates_at(db, @house_id, now)
}

pub fn Host.thing(self, db: State, id: Str) -> Thing {
  db.things.get((@house_id, id)) else fail calls.not_found("That's no longer on the list.")
}

pub fn Host.candidate(self, db: State, id: Str, now: Moment) -> Candidate {
  queue.candidate_of(db, @house_id, id, @thing(db, id), now)
}

pub fn Host.stay(self, db: State, id: Str) -> Stay {
  db.stays.get((@house_id, id)) else fail calls.not_found("That guest has been removed.")
}

pub fn Host.guest(self, db: State, stay_id: Str) -> Guest {
  claim if succeeds { db.guests.row((@house_id, stay_id))?.owner == @house_id }

  stored =
    db.guests.get((@house_id, stay_id)) else fail calls.not_found("That guest has been removed.")
  stored.read(private_rows.read_as(@house_id))
    else panic("a guest belongs to the house in their key")
}

pub fn Host.answer(self, db: State, thing_id: Str, stay_id: Str) -> Answer? {
  db.answers.get((@house_id, thing_id, stay_id))
}

// Each comes with its stay's id, the newest first.
pub fn Host.latest_answers(self, db: State, thing_id: Str, limit: Int) -> List<(Text, Answer)> {
  answers.latest(db, @house_id, thing_id, limit).map(((key, answer)) => (key.2, answer))
}

pub fn Host.latest_repairs(self, db: State, thing_id: Str, limit: Int) -> List<Repair> {
  claim every repair in result {
    any key: (Text, Text, Text) {
      key.0 == @house_id and key.1 == thing_id and db.repairs.row(key) == repair
    }
  }

  db.repairs.all().under((@house_id, thing_id)).reversed().limit(limit).values()
}

// The stays whose forms haven't closed, the soonest first.
pub fn Host.current_stay_ids(self, db: State, now: Moment) -> List<Text> {
  by_checkout = db.stays.all_by(it => it.checkout).under(@house_id)
  by_checkout.after((@house_id, now - stay.closes_after)).map(row => row.key().1)
}

// The others, the latest first.
pub fn Host.past_stay_ids(
  self,
  db: State,
  now: Moment,
  cursor: Str,
  limit: Int,
) -> store.Page<Text> {
  by_checkout = db.stays.all_by(it => it.checkout).under(@house_id)
  closed = by_checkout.through((@house_id, now - stay.closes_after))
  closed.reversed().page(cursor, limit, (key, _) => some(copy key.1))
}

pub fn Host.stay_ids_leaving(self, db: State, since: Moment, until: Moment) -> List<Text> {
  by_checkout = db.stays.all_by(it => it.checkout).under(@house_id)
  by_checkout.from((@house_id, since)).before((@house_id, until)).map(row => row.key().1)
}

// ## Co-hosts

pub fn Host.is_owner(self) -> Bool { @house.owner_id == @user_id }

pub fn Host.check_may_invite(self) {
  if not @is_owner() {
    fail calls.forbidden("Only the house's owner can invite someone.")
  }
}

pub fn Host.open_invitation(self, db: State, now: Moment) -> Invitation? {
  invitation = try db.invitations.get(@house_id)
  if @is_owner() and now < invitation.expires_at { invitation } else { none }
}

// Returns why this host may not remove that one, or none if they may.
pub fn Host.removal_refusal(self, other_id: Str) -> Str? {
  if other_id == @house.owner_id { return "A house always keeps its owner." }
  if @is_owner() or other_id == @user_id { return none }
  "Only the house's owner can remove someone else."
}

// Returns the house that an invitation's code is for, after its id.
pub fn invited_house(db: State, code: Str, now: Moment) -> (Text, House) {
  claim if succeeds {
    db.invitations.row(result.0) is some(open)
      and open.code_hash == sha256.sha256(code)
      and now < open.expires_at
      and db.houses.row(result.0) == result.1
  }

  if db.invitations.find(it => it.link, sha256.sha256(code)) is some((house_id, invitation))
      and now < invitation.expires_at {
    return (house_id, db.houses.get(house_id) else panic("a house is never removed"))
  }

  fail calls.not_found("This invitation has been used or has ended. Ask for a new one.")
}

// ## Guests

// A caller who has one guest's link.
pub check Visit {
  pub readonly house_id: Text,
  pub readonly stay_id: Text,
  pub readonly house: HouseDetails,
  pub readonly stay: Stay,
  pub readonly guest_name: GuestName,
  pub readonly link: LinkHash,
  pub readonly address: AddressHash?,
}

// Whether this stay's guest has this code in their link.
pub spec fn opens(db: State, code: Str, stay_key: (Text, Text)) -> Bool {
  row = db.guests.row(stay_key) else return false
  row.read(private_rows.read_as(stay_key.0))?.code == code
}

pub spec fn saved_guest(db: State, stay_key: (Text, Text)) -> Guest? {
  row = try db.guests.row(stay_key)
  copy row.read(private_rows.read_as(stay_key.0))
}

pub fn visit(db: State, code: Str) -> Visit {
  // A link opens only the stay that it was made for.
  claim if succeeds {
    opens(db, code, (result.house_id, result.stay_id))
      and db.stays.row((result.house_id, result.stay_id)) == result.stay
  }

  // The index misses no guest, so a link works until it's replaced.
  claim every key: (Text, Text) {
    if opens(db, code, key) { succeeds and (result.house_id, result.stay_id) == key }
  }

  link = stay.link_hash(code)
  (key, stored) = db.guests.find(it => it.link, link) else fail wrong_link()
  guest = stored.read(private_rows.read_as(key.0)) else fail wrong_link()
  if guest.code != code { fail wrong_link() }
  Visit {
    house_id: key.0,
    stay_id: key.1,
    house: db.houses.get(key.0)?.details else panic("a house is never removed"),
    stay: db.stays.get(key) else panic("a guest is saved and removed with their stay"),
    guest_name: guest.name,
    link,
    address: guest.address.map(stay.address_hash),
  }
}

fn wrong_link() -> calls.CallError {
  calls.not_found("This link doesn't work. Ask your host for a new one.")
}

pub fn Visit.own_answer(self, db: State, thing_id: Str) -> Answer? {
  db.answers.get((@house_id, thing_id, @stay_id))
}

pub fn Visit.is_stopped(self, db: State) -> Bool {
  @address is some(address) and db.stops.has((@house_id, @stay_id, address))
}

// `user_id` is empty unless the caller happens to be signed in.
pub fn Visit.check_may_answer(self, db: State, user_id: Str, now: Moment) {
  claim succeeds == (not db.is_host(user_id, @house_id) and @stay.phase(now) is :open)

  if db.is_host(user_id, @house_id) {
    fail calls.forbidden("You host this house, so only your guest can answer.")
  }

  match @stay.phase(now) {
    :upcoming => fail calls.invalid("Your form opens a day before you check out.")
    :closed => fail calls.invalid("This form has closed. Please message your host.")
    :open => {}
  }
}

// ## Mail

// This has no caller to check, so main.stet only lets the code that makes a guest's mail use it.
pub fn addressee(db: State, stay_key: (Text, Text)) -> Guest? {
  stored = try db.guests.get(stay_key)
  copy stored.read(private_rows.read_as(stay_key.0))
}
