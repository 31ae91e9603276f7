// Proves that a guest is told nothing but what's their own. Nothing calls this code.
//
// Each proof makes the same call on two States that agree on what the guest may know, and that may
// differ in everything else: the rest of the list, dates, faults, repairs, other guests and other
// houses. It shows that the guest gets the same reply or the same refusal from both.
import server/backend { Now, Tx, User }
import ../share/thing_details { Note, Verdict }
import ./access
import ./checkout
import ./state { House, State }
import ./stay { Answer }

// All that someone with this code may know, as NOTES.md lists it. If the code is nobody's, that's
// all that they learn. `user_id` is empty unless they're signed in.
spec fn look_alike(one: State, other: State, code: Str, user_id: Str) -> Bool {
  every key: (Text, Text) {
    if access.opens(one, code, key) or access.opens(other, code, key) {
      agree_on_stay(one, other, key, user_id)
    }
  }
}

spec fn agree_on_stay(one: State, other: State, key: (Text, Text), user_id: Str) -> Bool {
  (house_id, stay_id) = key
  one.houses.row(house_id).map(greeting) == other.houses.row(house_id).map(greeting)
    and one.is_host(user_id, house_id) == other.is_host(user_id, house_id)
    and own_details(one, key) == own_details(other, key)
    and one.stays.row(key) == other.stays.row(key)
    and every thing_id: Text {
      one.answers.row((house_id, thing_id, stay_id)).map(as_given)
        == other.answers.row((house_id, thing_id, stay_id)).map(as_given)
    }
}

// Their name and code, whether they have an address, and whether it's stopped. The address itself
// is for hosts alone, as are any that were stopped before it.
spec fn own_details(db: State, key: (Text, Text)) -> (Text, Text, Bool, Bool)? {
  guest = try access.saved_guest(db, key)
  is_stopped = guest.address is some(address)
    and db.stops.row((key.0, key.1, stay.address_hash(address))) is not none
  (guest.name, guest.code, guest.address is not none, is_stopped)
}

// Whether an answer was out of date would tell its guest of a repair.
spec fn as_given(answer: Answer) -> (Verdict, Note, Moment) {
  (answer.verdict, answer.note, answer.at)
}

spec fn greeting(house: House) -> (Text, Text, Text) {
  (house.details.name, house.details.welcome, house.details.time_zone)
}

pub type Outcome<T, E> = replied(T) | refused(E)

pub fn outcome<T, E>(call: fn() -> T fails E) -> Outcome<T, E> {
  :replied(call() catch refusal { return :refused(refusal) })
}

pub fn page_tells_nothing_else(
  one: State,
  other: State,
  user: User?,
  now: Now,
  code: Text,
) -> ProofOnly<Bool> fails nothing {
  claim result

  first = outcome(() => checkout.page(user, one, now, code))
  second = outcome(() => checkout.page(user, other, now, code))
  proof_only(not look_alike(one, other, code, user?.id else "") or identical(first, second))
}

// Starting has to tell a guest their questions, which `page` does, or else that there are none.
pub fn starting_tells_nothing_else(
  edit one: State,
  edit other: State,
  edit tx: Tx,
  edit other_tx: Tx,
  code: Text,
) -> ProofOnly<Bool> fails nothing {
  claim result

  spec were_alike = identical(tx, other_tx)
    and look_alike(one, other, code, tx.user_id)
    and every key: (Text, Text) {
      if access.opens(one, code, key) {
        one.has_things_in_use(key.0) == other.has_things_in_use(key.0)
      }
    }

  first = outcome(() => checkout.start(edit one, edit tx, code))
  second = outcome(() => checkout.start(edit other, edit other_tx, code))
  proof_only(not were_alike or identical(first, second))
}

// The States look alike afterward too, so an answer can't be used to probe for a fault or a repair.
pub fn answering_tells_nothing_else(
  edit one: State,
  edit other: State,
  edit tx: Tx,
  edit other_tx: Tx,
  code: Text,
  thing_id: Text,
  verdict: Verdict,
  note: Note,
) -> ProofOnly<Bool> fails nothing {
  claim result

  spec user_id = tx.user_id
  spec were_alike = identical(tx, other_tx) and look_alike(one, other, code, user_id)
  first = outcome(() => checkout.answer(edit one, edit tx, code, thing_id, verdict, note))
  second = outcome(() => checkout.answer(edit other, edit other_tx, code, thing_id, verdict, note))
  proof_only(not were_alike or (identical(first, second) and look_alike(one, other, code, user_id)))
}

pub fn stopping_tells_nothing_else(
  edit one: State,
  edit other: State,
  code: Text,
) -> ProofOnly<Bool> fails nothing {
  claim result

  spec were_alike = look_alike(one, other, code, "")
  first = outcome(() => checkout.stop_mail(edit one, code))
  second = outcome(() => checkout.stop_mail(edit other, code))
  proof_only(not were_alike or identical(first, second))
}
