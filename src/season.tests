// Plays a random season at one house through the real server, and compares it at each step with a
// plain reading of NOTES.md and README.md that shares no code with the app.
import calls { Edit, Seen }
import time
import server/scenarios { anonymous }
import ../share/thing_details { Note, ThingDetails, Verdict }
import ./checkout
import ./history
import ./main { move_clock_to, play, restart }
import ./overview
import ./stays
import ./things
import ./scenes/accounts { signed_in }
import ./scenes/cottage { Cottage, cottage_with }
import ./scenes/guest { reply, start_form }
import ./scenes/samples { leaving }

// This picks one of a list, and wraps around.
type Few = Int where 0 <= it <= 7
type Interval = Int where 1 <= it <= 5

type Step =
  | guest_checks_out(verdicts: [Verdict; 3])
  | guest_starts(has_left: Bool)
  | guest_answers(nth_latest: Few, verdicts: [Verdict; 3])
  | host_repairs
  | host_toggles_pause(Few)
  | host_flags(Few)
  | host_unflags(Few)
  | host_adds(Interval)
  | host_edits(Few, Interval)
  | host_deletes(Few)
  | host_replaces_link(Few)
  | day_passes
  | four_weeks_pass
  | guests_use_nothing
  | server_restarts

type Steps = List<Step> where it.size <= 24

// The model counts minutes from the start of March 1, and each event has a minute to itself. They
// begin at 09:05, so they all fall between a day's checkouts at 08:00 and at 18:00.
const day = 24 * 60

data ModelThing {
  id: Text,
  name: Text,
  every_days: Int,
  listed: Int,
  confirmed: Int? = none,
  has_fault: Bool = false,
  repaired: Int? = none,
  is_paused: Bool = false,
  flagged: Int? = none,
  history: List<ModelEvent> = [],  // The newest comes first.
}

// A repair has no verdict.
data ModelEvent { at: Int, who: Text, verdict: Verdict?, is_out_of_date: Bool = false }

data ModelQuestion { thing_id: Text, name: Text, verdict: Verdict? = none }

data ModelGuest {
  stay_id: Text,
  name: Text,
  code: Text,
  started: Int,
  leaves: Int,
  questions: List<ModelQuestion>,
}

type Season {
  cottage: Cottage,
  things: List<ModelThing> = [],
  guests: List<ModelGuest> = [],
  now: Int = 9 * 60 + 4,
}

test "a season of guests and repairs goes as the notes say" (steps: Steps) with scenarios {
  set_time_limit(5m)
  play_season(steps)
}

// Random seasons are mostly short, so this one makes sure of the longer stories.
test "so does one with late answers, failed repairs and a changing list" with scenarios {
  (fine, faulty, mixed) = ([Verdict.fine; 3], [Verdict.faulty; 3], [Verdict.unused, :faulty, :fine])
  play_season([
    // A guest who left this morning answers after a newer look.
    :guest_starts(true), :guest_checks_out(fine), :host_deletes(0), :host_deletes(4),
    :guest_answers(0, fine),
    // A repair isn't cleared by those who came before it, is undone, and is then cleared.
    :day_passes, :host_adds(1), :guest_starts(false), :guest_checks_out(faulty), :host_repairs,
    :host_edits(3, 4), :host_replaces_link(1), :server_restarts, :guest_answers(0, fine),
    :guest_starts(true), :guest_answers(0, fine), :host_repairs, :guest_checks_out(mixed),
    :host_toggles_pause(3), :host_repairs, :host_repairs, :day_passes, :guest_starts(false),
    :day_passes, :day_passes, :guest_answers(0, fine), :host_toggles_pause(3),
    // A longer interval puts off what was overdue, and a form closes.
    :host_edits(0, 5), :guest_starts(true), :day_passes, :day_passes, :day_passes,
    :guest_answers(0, faulty), :guest_checks_out(fine),
  ])
}

test "so does one where guests who have left report what has been repaired since" with scenarios {
  (fine, faulty) = ([Verdict.fine; 3], [Verdict.faulty; 3])
  play_season([
    :guest_starts(true),
    :guest_starts(true),
    :guest_starts(true),
    :guest_checks_out(faulty),
    // Two things are repaired and one isn't.
    :host_repairs,
    :host_repairs,
    :guest_answers(0, faulty),
    // One of those has cleared, and the other is faulty again.
    :guest_checks_out([:fine, :faulty, :fine]),
    :server_restarts,
    :guest_answers(0, faulty),
    :host_repairs,
    :host_repairs,
    :day_passes,
    :guest_answers(0, faulty),
    :guest_checks_out(fine),
  ])
}

test "so does one where several guests report each fault, before and after its repair"
    with scenarios {
  faulty = [Verdict.faulty; 3]
  play_season(
    List.filled(6, Step.guest_starts(false)) + [
      :guest_starts(true),
      :guest_answers(2, faulty),
      :guest_answers(1, faulty),
      :guest_answers(1, faulty),
      :host_repairs,
      :guest_answers(1, faulty),
      :guest_answers(0, faulty),
      :guest_answers(0, [:fine, :unused, :fine]),
      :server_restarts,
      :guest_answers(0, faulty),
    ]
  )
}

test "so does one where things rest, and wake" with scenarios {
  set_time_limit(2m)
  (fine, unused, mixed) = ([Verdict.fine; 3], [Verdict.unused; 3], [Verdict.unused, :faulty, :fine])
  play_season([
    // The guest who was added first gives the last answers of a run, and another then ends it.
    :guest_starts(false), :guest_starts(false), :guest_checks_out(fine), :guests_use_nothing,
    :guest_answers(0, unused), :host_toggles_pause(3), :host_edits(4, 2), :server_restarts,
    :host_toggles_pause(3), :guests_use_nothing, :guest_answers(0, mixed), :host_repairs,
    // A repair doesn't rest, and a rest that has ended begins again with one answer.
    :guests_use_nothing, :four_weeks_pass, :day_passes, :guest_starts(true), :day_passes,
    :guest_checks_out(unused), :guest_checks_out(fine), :guest_checks_out(mixed),
  ])
}

test "so does one where the flag moves, waits and comes off" with scenarios {
  set_time_limit(2m)
  (fine, faulty) = ([Verdict.fine; 3], [Verdict.faulty; 3])
  play_season([
    // It outlasts a guest who had left, a rest and an edit, and then a guest finds the thing fine.
    :host_flags(4), :guest_starts(true), :guest_answers(0, fine), :guests_use_nothing,
    :host_edits(4, 2), :host_unflags(0), :server_restarts, :guest_checks_out(fine),
    // One who had already started can take it off, as can a pause or a deletion.
    :guest_starts(false), :host_flags(2), :guest_answers(0, fine), :host_flags(1),
    :host_toggles_pause(1), :host_flags(1), :host_toggles_pause(1), :host_adds(1), :host_flags(5),
    :host_deletes(5), :host_flags(0), :host_unflags(0),
    // A fault takes it off, and it then waits behind repairs, but not for a guest who had left.
    :host_flags(3), :guest_checks_out(faulty), :host_flags(3), :host_adds(2), :host_flags(5),
    :host_repairs, :guest_starts(false), :host_repairs, :host_repairs, :guest_starts(true),
    :guest_checks_out(fine), :guest_checks_out(fine),
  ])
}

test "so does one where more guests don't use a thing than its history shows" with scenarios {
  set_time_limit(5m)
  play_season([Step.host_deletes(0), :host_deletes(0)] + List.filled(17, Step.guests_use_nothing))
}

fn play_season(steps: [Step]) {
  play(() => {
    var season = Season { cottage: cottage_with([]) }
    for every_days in [3, 1, 2, 1, 5] { season.add(every_days) }
    for step in steps {
      season.take_step(step)
      season.compare_list()
      season.compare_forms()
    }

    season.compare_histories()
  })
}

fn Season.take_step(edit self, step: Step) {
  match step {
    :guest_checks_out(verdicts) => {
      @start_guest(has_left: false)
      @answer_all(0, verdicts)
    }
    :guest_starts(has_left) => @start_guest(has_left)
    :guest_answers(nth_latest, verdicts) => @answer_all(nth_latest, verdicts)
    :host_repairs => @repair_first_fault()
    :host_toggles_pause(nth) => if @pick_thing(nth) is some(i) { @toggle_pause(i) }
    :host_flags(nth) => if @pick_thing(nth) is some(i) { @flag(i) }
    :host_unflags(nth) => if @pick_thing(nth) is some(i) { @unflag(i) }
    :host_adds(every_days) => @add(every_days)
    :host_edits(nth, every_days) => if @pick_thing(nth) is some(i) { @reword(i, every_days) }
    :host_deletes(nth) => if @pick_thing(nth) is some(i) { @delete(i) }
    :host_replaces_link(nth) => if not @guests.is_empty() { @replace_link(nth % @guests.size) }
    :day_passes => @pass_days(1)
    :four_weeks_pass => @pass_days(28)
    :guests_use_nothing => for _ in 0..3 { @take_step(:guest_checks_out([:unused; 3])) }
    :server_restarts => restart()
  }
}

// ## The clock

fn march_first() -> Moment {
  time.parse("2027-03-01T00:00:00Z") else panic("that's a moment")
}

fn minute_of(moment: Moment) -> Int { (moment - march_first()).ms() / 60_000 }

fn Season.advance(edit self, minutes: Int = 1) {
  @now += minutes
  move_clock_to(march_first() + 1m * @now + 1s)
}

fn Season.pass_days(edit self, days: Int) {
  @advance(days * day)
  @cottage.host = signed_in("ann")  // A session lasts 30 days.
}

// ## The host

fn Season.pick_thing(self, nth: Int) -> Int? {
  if @things.is_empty() { none } else { nth % @things.size }
}

fn Season.add(edit self, every_days: Interval) {
  @advance()
  name = "Thing of minute {@now}"
  id = @cottage.add_thing(name, every_days)
  @things.push(ModelThing { id, name, every_days, listed: @now })
}

fn Season.reword(edit self, i: Int, every_days: Interval) {
  @advance()
  details = ThingDetails { name: "Thing of minute {@now}", every_days }
  change = Edit.of(@cottage.thing(@things[i].name).details, details)
  _ = @cottage.host.send(Server.things.update(@cottage.id, @things[i].id, change))
  (@things[i].name, @things[i].every_days) = (details.name, every_days)
}

fn Season.toggle_pause(edit self, i: Int) {
  @things[i].is_paused = not @things[i].is_paused
  @cottage.host.send(Server.things.set_paused(@cottage.id, @things[i].id, @things[i].is_paused))
  if @things[i].is_paused { @things[i].flagged = none }
}

fn Season.flag(edit self, i: Int) {
  @advance()
  flagging = Server.things.set_flagged(@cottage.id, @things[i].id, true)
  if @things[i].is_paused or @things[i].has_fault {
    expect @cottage.host.send(flagging) fails e and e.kind is :invalid
    return
  }

  @cottage.host.send(flagging)
  since = @things[i].flagged else @now
  for edit thing in @things { thing.flagged = none }
  @things[i].flagged = since
}

fn Season.unflag(edit self, i: Int) {
  @cottage.host.send(Server.things.set_flagged(@cottage.id, @things[i].id, false))
  @things[i].flagged = none
}

fn Season.delete(edit self, i: Int) {
  shown = @cottage.thing(@things[i].name)
  deleting = Server.things.delete(@cottage.id, shown.id, Seen.of(shown.details))
  if @was_asked(shown.id) {
    expect @cottage.host.send(deleting) fails e and e.message.contains("so it's kept")
    return
  }

  @cottage.host.send(deleting)
  _ = @things.remove(i)
}

fn Season.was_asked(self, thing_id: Str) -> Bool {
  @guests.any(guest => guest.questions.any(question => question.thing_id == thing_id))
}

fn Season.repair_first_fault(edit self) {
  i = @things.find_where(is_waiting_for_repair) else return
  @advance()
  @cottage.repair(@things[i].name)
  (@things[i].repaired, @things[i].is_paused) = (@now, false)
  @things[i].history.insert(0, ModelEvent { at: @now, who: "ann", verdict: none })
}

fn is_waiting_for_repair(thing: ModelThing) -> Bool { thing.has_fault and thing.repaired is none }

fn Season.replace_link(edit self, i: Int) {
  guest = copy @guests[i]
  @cottage.host.send(Server.stays.replace_link(@cottage.id, guest.stay_id))
  expect anonymous().send(Server.checkout.page(guest.code)) fails e and e.kind is :not_found

  stays = @cottage.all_stays()
  @guests[i].code = stays.first_where(it => it.id == guest.stay_id)?.code else panic("it's listed")
}

// ## The guests

fn Season.start_guest(edit self, has_left: Bool) {
  @advance()
  (today, hour) = (@now / day, if has_left { 8 } else { 18 })
  (name, leaves) = ("Guest of minute {@now}", today * day + hour * 60)
  details = leaving(name, "{time.date(march_first() + 24h * today)}", "{hour.zero_pad(2)}:00")
  stay = @cottage.add_stay(details)

  in_use = @things.filter(thing => not thing.is_paused)
  to_recheck = in_use.filter(thing => thing.repaired is some(at) and at < leaves)
  flagged = @things.filter(thing => thing.flagged is not none)
  others = in_use.filter(thing => not flagged.has(thing))
  resting = others.filter(thing => @rest_end(thing) is not none)
  sound = others.filter(thing => not thing.has_fault and not resting.has(thing))
  broken = others.filter(thing => thing.has_fault and not to_recheck.has(thing))
  var line = to_recheck.sorted_by(thing => thing.repaired else 0)
    + flagged
    + sound.sorted_by(due)
    + resting.sorted_by(thing => @rest_end(thing) else 0)
    + broken.sorted_by(due)
  line.truncate(3)
  if line.is_empty() {
    expect start_form(stay.code) fails e and e.message.contains("nothing to ask")
    return
  }

  expect start_form(stay.code) == line.map(thing => thing.name)
  questions = line.map(thing => ModelQuestion { thing_id: thing.id, name: thing.name })
  @guests.push(ModelGuest {
    stay_id: stay.id,
    name,
    code: stay.code,
    started: @now,
    leaves,
    questions,
  })
}

fn due(thing: ModelThing) -> Int {
  thing.confirmed.map(at => at + thing.every_days * day) else thing.listed
}

fn Season.rest_end(self, thing: ModelThing) -> Int? {
  [latest, second, third, ..] = thing.history.filter(it => it.verdict is not none) else return none
  if thing.has_fault or [latest, second, third].any(it => it.verdict != :unused) { return none }
  if @now < latest.at + 30 * day { latest.at + 30 * day } else { none }
}

fn Season.answer_all(edit self, nth_latest: Int, verdicts: [Verdict]) {
  positions = List.filled_by(@guests.size, i => i).reversed()
  waiting = positions.filter(i => @guests[i].questions[0].verdict is none)
  if waiting.is_empty() { return }
  position = copy waiting[nth_latest % waiting.size]
  guest = copy @guests[position]
  for i, question in guest.questions {
    @advance()
    if @now > guest.leaves + 3 * day {
      expect reply(guest.code, question.name, verdicts[i]) fails e
        and e.message.contains("has closed")
      continue
    }

    reply(guest.code, question.name, verdicts[i], note_by(guest.name))
    @guests[position].questions[i].verdict = verdicts[i]
    for edit thing in @things {
      if thing.id == question.thing_id { apply(edit thing, guest, verdicts[i], @now) }
    }
  }
}

fn note_by(guest_name: Str) -> Note { "A note by {guest_name}" }

fn apply(edit thing: ModelThing, guest: ModelGuest, verdict: Verdict, now: Int) {
  is_out_of_date =
    verdict is :faulty and thing.history.any(it => it.verdict is none and it.at >= guest.leaves)
  thing.history.insert(0, ModelEvent { at: now, who: guest.name, verdict, is_out_of_date })
  if verdict is :faulty and not is_out_of_date {
    (thing.has_fault, thing.repaired, thing.flagged) = (true, none, none)
  }

  if verdict is not :fine { return }
  if thing.repaired is some(at) and at < guest.started and at < guest.leaves {
    (thing.has_fault, thing.repaired) = (false, none)
  }

  seen = min(now, guest.leaves)
  if not thing.has_fault and (thing.confirmed else seen) <= seen { thing.confirmed = seen }
  if thing.flagged is some(since) and seen > since { thing.flagged = none }
}

// ## What each person sees

fn Season.compare_list(edit self) {
  @advance()
  shown = @cottage.things()
  expect shown.map(it => (Text(it.details.name), Int(it.details.every_days), it.is_paused))
    == @things.map(it => (it.name, it.every_days, it.is_paused))
  expect shown.map(it => it.is_flagged) == @things.map(it => it.flagged is not none)
  expect shown.map(it => it.standing.name) == @things.map(it => @standing(it))
  expect shown.map(it => it.confirmed_at.map(minute_of)) == @things.map(it => it.confirmed)
  expect shown.map(it => it.days_left) == @things.map(it => (due(it) - @now).ceil_div(day))
  expect shown.map(it => it.rests_until) == @things.map(it => {
    if it.is_paused {
      none
    } else {
      @rest_end(it).map(end => time.date(march_first() + 1m * end))
    }
  })

  tally = @cottage.host.send(Server.overview.summary(@cottage.id)).tally
  standings = @things.filter(it => not it.is_paused).map(it => @standing(it))
  expect tally.confirmed == standings.count(it => it == "confirmed")
  expect tally.due == standings.count(it => it is "overdue" | "unconfirmed")
  expect tally.repaired == standings.count(it => it == "repaired")
  expect tally.faulty == standings.count(it => it == "faulty")

  faults = @cottage.faults()
  broken = @things.filter(is_waiting_for_repair).sorted_by(it => open_reports(it)[0].at)
  expect faults.map(it => it.thing_name) == broken.map(it => it.name)
  for i, fault in faults {
    expect fault.reports.map(it => (minute_of(it.at), it.guest_name, it.note))
      == open_reports(broken[i]).map(it => (it.at, it.who, Text(note_by(it.who))))
  }
}

fn Season.standing(self, thing: ModelThing) -> Str {
  if thing.repaired is not none { return "repaired" }
  if thing.has_fault { return "faulty" }
  if thing.confirmed is none { return "unconfirmed" }
  if due(thing) <= @now { "overdue" } else { "confirmed" }
}

fn open_reports(thing: ModelThing) -> List<ModelEvent> {
  last_repair = thing.history.find_where(it => it.verdict is none) else thing.history.size
  thing.history[..last_repair].filter(it => it.verdict == :faulty and not it.is_out_of_date)
}

fn Season.compare_forms(self) {
  for guest in @guests {
    shown = anonymous().send(Server.checkout.page(guest.code))
    expect shown.guest_name == guest.name
    expect shown.questions.map(it => ModelQuestion {
      thing_id: it.thing_id,
      name: it.name,
      verdict: it.verdict,
    }) == guest.questions
  }
}

fn Season.compare_histories(self) {
  for thing in @things {
    shown = @cottage.host.send(Server.history.of_thing(@cottage.id, thing.id))
    expect shown.may_delete == not @was_asked(thing.id)
    expect shown.has_older == (thing.history.size > 50)
    expect thing.history[..min(50, thing.history.size)] == shown.events.map(event => ModelEvent {
      at: minute_of(event.at),
      who: event.who,
      verdict: if event.deed is :answered(verdict) { verdict } else { none },
      is_out_of_date: event.is_out_of_date,
    })
  }
}
