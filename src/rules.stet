// The rules that every change to the saved data has to follow. Each compares the State before a
// change with the State after it, and `State.rules` names and enforces them. That and rules.tests
// have them in the same order as this file.
import ../share/thing_details { ThingDetails }
import ./house_time
import ./queue
import ./state { State }
import ./stay { LinkHash, Stay }
import ./thing { Thing }

// ## What hosts may change

pub fn names_are_own(before: State, after: State, user_id: Str) -> Bool {
  after.names.all_changes(before.names, (id, _, _) => id == user_id)
}

pub fn hosts_change_houses(before: State, after: State, user_id: Str) -> Bool {
  after.houses.all_changes(before.houses, (id, old_house, new_house) => {
    house = new_house else return false
    previous = old_house else return house.owner_id == user_id
    before.is_host(user_id, id) and house.owner_id == previous.owner_id
  })
}

pub fn owners_choose_cohosts(before: State, after: State, user_id: Str, now: Moment) -> Bool {
  only_owners_invite = after.invitations.all_changes(
    before.invitations,
    (house_id, _, new_invitation) => {
      is_owner = before.houses.get(house_id)?.owner_id == user_id
      if new_invitation is some(invitation) {
        return is_owner and invitation.expires_at == now + 24h * 7
      }

      // Anyone else can only end an invitation by using it.
      is_owner
        or (after.cohosts.has((house_id, user_id)) and not before.cohosts.has((house_id, user_id)))
    },
  )

  only_owners_invite and after.cohosts.all_changes(before.cohosts, (key, _, since) => {
    (house_id, cohost_id) = key
    if since is none {
      return cohost_id == user_id or before.houses.get(house_id)?.owner_id == user_id
    }

    invitation = before.invitations.get(house_id) else return false
    cohost_id == user_id and now < invitation.expires_at and not after.invitations.has(house_id)
  })
}

// Anyone else can only affect a thing's date and condition, which have rules of their own.
pub fn hosts_change_lists(before: State, after: State, user_id: Str) -> Bool {
  after.things.all_changes(before.things, (key, old_thing, new_thing) => {
    before.is_host(user_id, key.0) or old_thing.map(listing) == new_thing.map(listing)
  })
}

fn listing(thing: Thing) -> (ThingDetails, Moment, Bool) {
  (thing.details, thing.listed_at, thing.is_paused)
}

pub fn hosts_change_guests(before: State, after: State, user_id: Str) -> Bool {
  after.guests.all_changes(before.guests, (key, _, _) => before.is_host(user_id, key.0))
    and after.stays.all_changes(before.stays, (key, old_stay, new_stay) => {
      before.is_host(user_id, key.0) or old_stay?.leaves_at == new_stay?.leaves_at
    })
}

// A checkout is saved as a moment, so its hour would otherwise change with the house's zone.
pub fn new_zones_keep_checkouts(before: State, after: State, now: Moment) -> Bool {
  after.houses.all_changes(before.houses, (id, old_house, new_house) => {
    (some(was), some(house)) = (old_house?.details, new_house?.details) else return true
    if house.time_zone == was.time_zone { return true }
    (old_zone, new_zone) = (house_time.zone_of(was), house_time.zone_of(house))
    before.stays.keys_in(:under(id)).all(key => {
      stay = before.stays.get(key) else return true
      leaves_at = after.stays.get(key)?.leaves_at
      if stay.form is not none or stay.phase(now) is :closed { return leaves_at == stay.leaves_at }
      leaves_at == house_time.moment_at(new_zone, old_zone.to_local(stay.leaves_at))
    })
  })
}

// ## Guests' forms and links

pub fn forms_start_fairly(before: State, after: State, user_id: Str, now: Moment) -> Bool {
  after.stays.all_changes(before.stays, (key, old_stay, new_stay) => {
    started = new_stay else return true
    form = started.form else return true
    if old_stay?.form is not none { return true }
    started.phase(now) is :open
      and not before.is_host(user_id, key.0)
      and form.started_at == now
      and form.questions == queue.questions_for(before, key.0, started.leaves_at, now)
  })
}

// The checkout is fixed too, since it decides whether this guest came after a repair.
pub fn forms_are_kept(before: State, after: State) -> Bool {
  after.stays.all_old_rows(before.stays, saved => saved.form is none)
}

pub fn answers_are_asked_for(before: State, after: State, user_id: Str, now: Moment) -> Bool {
  after.answers.all_changes(before.answers, (key, old_answer, new_answer) => {
    (house_id, thing_id, stay_id) = key
    saved = before.stays.get((house_id, stay_id)) else return false
    form = saved.form else return false
    old_answer is none
      and new_answer?.at == now
      and form.asks_about(thing_id)
      and saved.phase(now) is :open
      and not before.is_host(user_id, house_id)
  })
}

pub fn guests_use_own_links(before: State, after: State) -> Bool {
  own_forms = after.stays.all_changes(before.stays, (key, _, stay) => {
    form = stay?.form else return true
    is_link_of(before, form.link, key)
  })

  own_forms and after.answers.all_changes(before.answers, (key, _, answer) => {
    (house_id, _, stay_id) = key
    is_link_of(before, answer?.link, (house_id, stay_id))
  })
}

fn is_link_of(db: State, link: LinkHash?, stay_key: (Text, Text)) -> Bool {
  hash = link else return false
  db.guests.find(it => it.link, hash) is some((key, _)) and key == stay_key
}

// ## Faults and repairs

pub fn answers_are_heard(before: State, after: State) -> Bool {
  after.answers.all_changes(before.answers, (key, _, new_answer) => {
    (house_id, thing_id, stay_id) = key
    thing = after.things.get((house_id, thing_id)) else return false
    answer = new_answer else return true
    stay = before.stays.get((house_id, stay_id)) else return false
    is_out_of_date =
      answer.verdict is :faulty and before.was_repaired_since(house_id, thing_id, stay.leaves_at)
    answer.is_out_of_date == is_out_of_date and match answer.verdict {
      :faulty if not is_out_of_date => thing.condition == :faulty(stay_id)
      :faulty | :unused => before.things.get((house_id, thing_id)) == thing
      :fine => true
    }
  })
}

pub fn faults_are_reported(before: State, after: State) -> Bool {
  after.things.all_changes(before.things, (key, old_thing, new_thing) => {
    some(:faulty(stay_id)) = new_thing?.condition else return true
    if old_thing?.condition == new_thing?.condition { return true }

    // An old report would do to undo a repair, so it has to be one that this change saves.
    report = (key.0, key.1, stay_id)
    after.answers.get(report)?.verdict == :faulty and not before.answers.has(report)
  })
}

// Whatever an answer is said to do, no host is sent back to a fault that was seen before its
// repair.
pub fn repairs_outlast_earlier_guests(before: State, after: State) -> Bool {
  after.things.all_changes(before.things, (key, old_thing, new_thing) => {
    some(:faulty(stay_id)) = new_thing?.condition else return true
    if old_thing?.condition == new_thing?.condition { return true }
    stay = before.stays.get((key.0, stay_id)) else return false
    not before.was_repaired_since(key.0, key.1, stay.leaves_at)
  })
}

pub fn hosts_record_repairs(before: State, after: State, user_id: Str, now: Moment) -> Bool {
  only_added = after.repairs.all_changes(before.repairs, (key, old_repair, new_repair) => {
    (house_id, thing_id, _) = key
    repair = new_repair else return false
    old_repair is none
      and (repair.host_id, repair.at) == (user_id, now)
      and before.is_host(user_id, house_id)
      and before.things.get((house_id, thing_id))?.condition is some(:faulty(_))
      and after.things.get((house_id, thing_id))?.condition == :repaired(now)
  })

  only_added and after.things.all_changes(before.things, (key, old_thing, new_thing) => {
    some(:repaired(at)) = new_thing?.condition else return true
    if old_thing?.condition == new_thing?.condition { return true }
    old_thing?.condition is some(:faulty(_))
      and at == now
      and after.repairs.count_under(key) == before.repairs.count_under(key) + 1
  })
}

// This asks what a guest would get if they started just after the repair.
pub fn repairs_reach_guests(before: State, after: State) -> Bool {
  after.repairs.all_changes(before.repairs, (key, _, new_repair) => {
    (house_id, thing_id, _) = key
    repair = new_repair else return true
    questions = queue.questions_for(after, house_id, repair.at + 1ms, repair.at)
    is_full_of_repairs = questions.size == 3 and questions.all(question => {
      after.things.get((house_id, question.thing_id))?.condition is some(:repaired(_))
    })

    is_full_of_repairs or questions.any(question => question.thing_id == thing_id)
  })
}

pub fn faults_clear_after_repairs(before: State, after: State) -> Bool {
  after.things.all_changes(before.things, (key, old_thing, new_thing) => {
    match (old_thing?.condition, new_thing?.condition) {
      (none | some(:sound), _) | (_, some(:faulty(_) | :repaired(_))) => true
      (some(:repaired(at)), some(:sound)) => {
        is_found_fine(before, after, key, stay => came_after(stay, at))
      }
      (some(:faulty(_)), _) | (_, none) => false
    }
  })
}

fn came_after(stay: Stay, repaired_at: Moment) -> Bool {
  stay.leaves_at > repaired_at and stay.form is some(form) and form.started_at > repaired_at
}

// ## Dates

pub fn only_fine_moves_dates(before: State, after: State) -> Bool {
  after.things.all_changes(before.things, (key, old_thing, new_thing) => {
    thing = new_thing else return true
    thing.confirmed_at == old_thing?.confirmed_at or is_found_fine(before, after, key, _ => true)
  })
}

// What would mislead a host, whatever the rule above allows: a date when nobody was there to look,
// a newer look that's lost, or a fresh date on something broken.
pub fn dates_are_honest(before: State, after: State, now: Moment) -> Bool {
  after.things.all_changes(before.things, (key, old_thing, new_thing) => {
    thing = new_thing else return true
    if thing.confirmed_at == old_thing?.confirmed_at { return true }
    date = thing.confirmed_at else return false
    date <= now
      and date >= (old_thing?.confirmed_at else date)
      and thing.condition is :sound
      and is_found_fine(before, after, key, stay => date <= stay.leaves_at)
  })
}

// This says all that fine does, without calling `Thing.hear`.
pub fn fine_confirms_things(before: State, after: State) -> Bool {
  after.answers.all_changes(before.answers, (key, _, new_answer) => {
    answer = new_answer else return true
    if answer.verdict is not :fine { return true }
    (house_id, thing_id, stay_id) = key
    was = before.things.get((house_id, thing_id)) else return false
    stay = before.stays.get((house_id, stay_id)) else return false
    counts = was.condition is :sound or (was.condition is :repaired(at) and came_after(stay, at))
    seen_at = min(answer.at, stay.leaves_at)
    confirmed_at = max(seen_at, was.confirmed_at else seen_at)
    expected = if counts { Thing { ..was, condition: :sound, confirmed_at } } else { was }
    after.things.get((house_id, thing_id)) == expected
  })
}

// Whether this change saves an answer of fine about a thing, from a stay that `counts`.
fn is_found_fine(
  before: State,
  after: State,
  thing_key: (Text, Text),
  counts: fn(Stay) -> Bool,
) -> Bool {
  nobody_did = after.answers.all_changes(before.answers, (key, _, new_answer) => {
    (house_id, thing_id, stay_id) = key
    if (house_id, thing_id) != thing_key or new_answer?.verdict != :fine { return true }
    stay = before.stays.get((house_id, stay_id)) else return true
    not counts(stay)
  })

  not nobody_did
}

// ## Things on the list

// A thing that nobody has confirmed is due from this date, so moving it would put off its turn.
pub fn listing_dates_are_kept(before: State, after: State, now: Moment) -> Bool {
  after.things.all_changes(before.things, (_, old_thing, new_thing) => {
    new_thing is none or new_thing?.listed_at == (old_thing?.listed_at else now)
  })
}

pub fn asked_things_are_kept(before: State, after: State) -> Bool {
  after.things.all_changes(
    before.things,
    (key, _, thing) => thing is not none or not after.was_asked_about(key.1),
  )
}

// ## Mail to guests

pub fn stops_are_kept(before: State, after: State) -> Bool {
  after.stops.all_changes(before.stops, (key, _, link) => {
    if link is none { return not after.stays.has((key.0, key.1)) }
    is_link_of(before, link, (key.0, key.1))
  })
}

// Otherwise the stay could get a second one.
pub fn reminders_are_remembered(before: State, after: State) -> Bool {
  after.mailings.all_changes(before.mailings, (key, old_mailing, new_mailing) => {
    old_mailing?.was_reminded != true
      or new_mailing?.was_reminded == true
      or not after.stays.has(key)
  })
}

// ## The flag

// Flagging a thing again can't renew its flag, which decides whose look takes that off.
pub fn hosts_set_flags(before: State, after: State, user_id: Str, now: Moment) -> Bool {
  after.flags.all_changes(before.flags, (house_id, old_flag, new_flag) => {
    flag = new_flag else return true
    before.is_host(user_id, house_id) and flag.at == now and old_flag?.thing_id != flag.thing_id
  })
}

// This says when a flag comes off, without calling `Flag.comes_off`.
pub fn flags_last_until_a_look(before: State, after: State, user_id: Str) -> Bool {
  none_lost = after.flags.all_changes(before.flags, (house_id, old_flag, new_flag) => {
    (some(flag), none) = (old_flag, new_flag) else return true
    before.is_host(user_id, house_id)
      or after.things.get((house_id, flag.thing_id))?.condition is some(:faulty(_))
      or is_confirmed_after(before, after, (house_id, flag.thing_id), flag.at)
  })

  none_lost and after.things.all_changes(before.things, (key, _, _) => {
    flag = after.flags.get(key.0) else return true
    flag.thing_id != key.1 or not is_confirmed_after(before, after, key, flag.at)
  })
}

// Whether this change gives a thing a date that's later than `moment`.
fn is_confirmed_after(before: State, after: State, key: (Text, Text), moment: Moment) -> Bool {
  date = after.things.get(key)?.confirmed_at else return false
  date > moment and before.things.get(key)?.confirmed_at != date
}

// ## Invariants, which a new release also checks as it starts

// Without this, a removed guest's link would still be found, or a house's Guests screen would
// panic.
pub fn stays_have_guests(before: State, after: State) -> Bool {
  after.stays.all_changes(before.stays, (key, _, _) => stays_paired(before, after, key))
    and after.guests.all_changes(before.guests, (key, _, _) => stays_paired(before, after, key))
}

// A proof starts from any rows at all, including a pair that was already broken.
fn stays_paired(before: State, after: State, key: (Text, Text)) -> Bool {
  is_paired(after, key) or not is_paired(before, key)
}

fn is_paired(db: State, key: (Text, Text)) -> Bool {
  if db.stays.has(key) { db.guests.get(key)?.owner == key.0 } else { not db.guests.has(key) }
}

pub fn flagged_things_are_sound(before: State, after: State) -> Bool {
  after.flags.all_changes(before.flags, (house_id, _, _) => is_flag_sound(after, house_id))
    and after.things.all_changes(before.things, (key, _, _) => {
      // A proof starts from any rows at all, including a flag that was already misplaced.
      is_flag_sound(after, key.0) or not is_flag_sound(before, key.0)
    })
}

fn is_flag_sound(db: State, house_id: Str) -> Bool {
  flag = db.flags.get(house_id) else return true
  thing = db.things.get((house_id, flag.thing_id)) else return false
  thing.condition is :sound and not thing.is_paused
}
