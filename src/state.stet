// What the server saves. Rows are held in memory, and each change is synced to a log on disk before
// the reply is sent.
import server/members
import server/private_rows { Private }
import server/saved_state
import server/store
import ../share/house_details { HouseDetails }
import ./allowance { Allowance }
import ./flag { Flag }
import ./indexes {
  AnswerIndexes, CohostIndexes, GuestIndexes, HouseIndexes, InvitationIndexes, StayIndexes,
  ThingIndexes,
}
import ./mailing { Mailing }
import ./rules
import ./stay { AddressHash, Answer, Guest, LinkHash, Stay }
import ./thing { Repair, Thing }

pub type UserName = Text
  where not it.is_blank() and it.char_count() <= 100, "Enter a name of up to 100 characters."

pub data House { details: HouseDetails, owner_id: Text }
pub data Invitation { code_hash: [u8; 32], expires_at: Moment }

// A row that belongs to a house has a key that begins with the house's id.
pub type State {
  pub names: store.Table<Text, UserName> = store.Table(),  // by account id
  pub houses: store.Table<Text, House, store.InMemory, HouseIndexes> = store.Table(),

  // When each co-host joined, by house and account. A house has one invitation at a time.
  pub cohosts: store.Table<(Text, Text), Moment, store.InMemory, CohostIndexes> = store.Table(),
  pub invitations: store.Table<Text, Invitation, store.InMemory, InvitationIndexes> = store.Table(),

  pub things: store.Table<(Text, Text), Thing, store.InMemory, ThingIndexes> = store.Table(),
  pub flags: store.Table<Text, Flag> = store.Table(),  // by house, so each has at most one
  pub stays: store.Table<(Text, Text), Stay, store.InMemory, StayIndexes> = store.Table(),

  // Each has its stay's key, and is private to its house.
  pub guests: store.Table<(Text, Text), Private<Guest>, store.InMemory, GuestIndexes> =
    store.Table(),

  // The addresses that guests have stopped, by house and stay. Each has the link that stopped it.
  pub stops: store.Table<(Text, Text, AddressHash), LinkHash> = store.Table(),

  // Each has its stay's key. A stay has none until the relay takes, refuses or puts off a mail.
  pub mailings: store.Table<(Text, Text), Mailing> = store.Table(),

  pub allowances: store.Table<Text, Allowance> = store.Table(),  // by the owner's account id

  // By house, thing and stay.
  pub answers: store.Table<(Text, Text, Text), Answer, store.InMemory, AnswerIndexes> =
    store.Table(),

  // By house, thing and an id that sorts after earlier ones.
  pub repairs: store.Table<(Text, Text, Text), Repair> = store.Table(),
}

pub State is store.Tables

pub fn State.is_host(self, user_id: Str, house_id: Str) -> Bool {
  // The rules and the exports both call this, so only this claim would notice a mistake in it.
  claim result
    == (@houses.row(house_id) is some(saved)
      and (saved.owner_id == user_id or @cohosts.row((house_id, user_id)) is not none))

  house = @houses.get(house_id) else return false
  house.owner_id == user_id or @cohosts.has((house_id, user_id))
}

// The owner comes first.
pub fn State.host_ids(self, house_id: Str) -> List<Text> {
  house = @houses.get(house_id) else return []
  [house.owner_id] + @cohosts.all().under(house_id).map(row => row.key().1)
}

// These are in the order that they were listed. Each comes with its id.
pub fn State.things_at(self, house_id: Str) -> List<(Text, Thing)> {
  claim every (id, thing) in result { @things.row((house_id, id)) == thing }
  claim every id: Text {
    if @things.row((house_id, id)) is some(thing) { result.has((id, thing)) }
  }

  claim every later in 0..result.size {
    every earlier in 0..later { result[earlier].0 < result[later].0 }
  }

  @things.all().under(house_id).to_list().map(((key, thing)) => (key.1, thing))
}

pub fn State.is_flagged(self, house_id: Str, thing_id: Str) -> Bool {
  // The exports and their claims both call this, so only this claim would notice a mistake in it.
  claim result == (@flags.row(house_id) is some(flag) and flag.thing_id == thing_id)

  @flags.get(house_id)?.thing_id == thing_id
}

// A flag that's on another thing stays there.
pub fn State.unflag(edit self, house_id: Str, thing_id: Str) {
  if @is_flagged(house_id, thing_id) { @flags.remove(house_id) }
}

pub spec fn State.has_things_in_use(self, house_id: Str) -> Bool {
  any id: Text { @things.row((house_id, id))?.is_paused == false }
}

pub fn State.has_something_to_ask(self, house_id: Str) -> Bool {
  claim result == @has_things_in_use(house_id)

  @things.count_by(it => it.in_use_at, house_id) > 0
}

pub fn State.mailing(self, stay_key: (Text, Text)) -> Mailing {
  @mailings.get(stay_key) else Mailing {}
}

pub fn State.was_asked_about(self, thing_id: Str) -> Bool {
  // The rules and the exports both call this, so only this claim would notice a mistake in it.
  claim result == any key: (Text, Text) {
    @stays.row(key)?.form is some(form) and form.asks_about(thing_id)
  }

  @stays.count_by(it => it.asked, thing_id) > 0
}

pub fn State.was_repaired_since(self, house_id: Str, thing_id: Str, moment: Moment) -> Bool {
  // The rules and the exports both call this, so only this claim would notice a mistake in it.
  claim result == any id: Text {
    @repairs.row((house_id, thing_id, id)) is some(repair) and repair.at >= moment
  }

  rows = @repairs.all().under((house_id, thing_id)).to_list()
  prove every row in rows { @repairs.row((house_id, thing_id, row.0.2)) == row.1 }
  rows.any(((_, repair)) => repair.at >= moment)
}

pub const database = saved_state.Database<State>.new()

// Hosts sign in with an email address that they've shown is theirs. Their session is in a cookie.
pub const store_options: saved_state.Options = saved_state.Options {
  members: members.Options { token_transport: :cookie, names: :confirmed_emails },
}

pub State is saved_state.Stored {
  keeps_members = true
  keeps_jobs = true

  // This runs after every change, and nothing is saved if a rule is broken. Each `proved require`
  // has the prover show that no mutation breaks one. rules.stet spells them out.
  fn rules(before: State, after: State, edit tx: saved_state.Tx) {
    // A new table won't compile until it's listed here, as a reminder to give it a rule.
    State {
      names: _,
      houses: _,
      cohosts: _,
      invitations: _,
      things: _,
      flags: _,
      stays: _,
      guests: _,
      stops: _,
      mailings: _,
      allowances: _,  // Its rows' type has its rule.
      answers: _,
      repairs: _,
    } = after

    // What hosts may change

    own_name = tx.keeps_rule(
      "people set only their own names",
      rules.names_are_own(before, after, tx.user_id),
    )
    proved require own_name

    own_house = tx.keeps_rule(
      "only its hosts change a house",
      rules.hosts_change_houses(before, after, tx.user_id),
    )
    proved require own_house

    invited = tx.keeps_rule(
      "a co-host joins by the owner's invitation, and leaves or is removed by the owner",
      rules.owners_choose_cohosts(before, after, tx.user_id, tx.now),
    )
    proved require invited

    own_list = tx.keeps_rule(
      "only its hosts change a house's list",
      rules.hosts_change_lists(before, after, tx.user_id),
    )
    proved require own_list

    own_guests = tx.keeps_rule(
      "only its hosts change a house's guests",
      rules.hosts_change_guests(before, after, tx.user_id),
    )
    proved require own_guests

    same_hours = tx.keeps_rule(
      "a new time zone keeps the hour of each guest who is still to start, and moves no other",
      rules.new_zones_keep_checkouts(before, after, tx.now),
    )
    proved require same_hours

    // Guests' forms and links

    fair_start = tx.keeps_rule(
      "a guest starts while their form is open, and gets what's next in line",
      rules.forms_start_fairly(before, after, tx.user_id, tx.now),
    )
    proved require fair_start

    same_questions =
      tx.keeps_rule("a guest's questions never change", rules.forms_are_kept(before, after))
    proved require same_questions

    own_answers = tx.keeps_rule(
      "a guest answers only their own questions, once, while their form is open",
      rules.answers_are_asked_for(before, after, tx.user_id, tx.now),
    )
    proved require own_answers

    own_links = tx.keeps_rule(
      "a form is only started or answered by its guest's current link",
      rules.guests_use_own_links(before, after),
    )
    proved require own_links

    // Faults and repairs

    heard = tx.keeps_rule(
      "faulty marks a thing unless it's out of date, and didn't use it changes nothing",
      rules.answers_are_heard(before, after),
    )
    proved require heard

    reported = tx.keeps_rule(
      "only a guest's answer marks a thing as faulty",
      rules.faults_are_reported(before, after),
    )
    proved require reported

    lasting_repairs = tx.keeps_rule(
      "a guest who had left before a repair can't undo it",
      rules.repairs_outlast_earlier_guests(before, after),
    )
    proved require lasting_repairs

    real_repairs = tx.keeps_rule(
      "only a host records a repair, of a faulty thing, and it's kept",
      rules.hosts_record_repairs(before, after, tx.user_id, tx.now),
    )
    proved require real_repairs

    rechecked = tx.keeps_rule(
      "a repair goes to the next guest, or only waits for other repairs",
      rules.repairs_reach_guests(before, after),
    )
    proved require rechecked

    open_faults = tx.keeps_rule(
      "a fault clears only after a repair, when a later guest finds it fine",
      rules.faults_clear_after_repairs(before, after),
    )
    proved require open_faults

    // Dates

    true_dates = tx.keeps_rule(
      "only an answer of fine refreshes a thing's date",
      rules.only_fine_moves_dates(before, after),
    )
    proved require true_dates

    honest_dates = tx.keeps_rule(
      "a date never moves back, past now or its guest's checkout, or while there's a fault",
      rules.dates_are_honest(before, after, tx.now),
    )
    proved require honest_dates

    confirmed = tx.keeps_rule(
      "fine confirms a sound thing, or a repair for a later guest, and does nothing else",
      rules.fine_confirms_things(before, after),
    )
    proved require confirmed

    // Things on the list

    same_listing = tx.keeps_rule(
      "a thing keeps the date when it was listed",
      rules.listing_dates_are_kept(before, after, tx.now),
    )
    proved require same_listing

    still_listed = tx.keeps_rule(
      "a thing that a guest was asked about is kept",
      rules.asked_things_are_kept(before, after),
    )
    proved require still_listed

    // Mail to guests

    still_stopped = tx.keeps_rule(
      "only a guest's current link stops their mail, and that lasts as long as their stay",
      rules.stops_are_kept(before, after),
    )
    proved require still_stopped

    still_reminded = tx.keeps_rule(
      "a stay's reminder is never forgotten",
      rules.reminders_are_remembered(before, after),
    )
    proved require still_reminded

    // The flag

    own_flag = tx.keeps_rule(
      "only its hosts flag a house's things, and a flag keeps its time",
      rules.hosts_set_flags(before, after, tx.user_id, tx.now),
    )
    proved require own_flag

    lasting_flag = tx.keeps_rule(
      "a later date takes a flag off, and otherwise only a fault or a host does",
      rules.flags_last_until_a_look(before, after, tx.user_id),
    )
    proved require lasting_flag
  }

  // This is proved too, and a new release tests it on the rows that it starts with.
  fn invariants(before: State, after: State, edit checks: saved_state.Checks) {
    paired = checks.keeps_rule(
      "each stay has its guest, who is private to its house",
      rules.stays_have_guests(before, after),
    )
    proved require paired

    sound_flag = checks.keeps_rule(
      "a flagged thing is on the list, in use and has no open fault",
      rules.flagged_things_are_sound(before, after),
    )
    proved require sound_flag
  }
}
