// Plays a random season at one house through the real server, and compares it at each step with a
// plain reading of NOTES.md that shares no code with the app.
import server/scenarios { move_clock }
import ../share/thing_details { Verdict }
import ./checkout { Cottage, cottage_with, reply, start_form }
import ./main { play }
import ./repairs { repair }
import ./stays { add_stay, leaving }
import ./things { add_thing }

type Few = Int where 0 <= it <= 4

type Step =
  | guest_checks_out(verdicts: [Verdict; 3])
  | guest_starts(has_left: Bool)
  | guest_answers(nth_latest: Few, verdicts: [Verdict; 3])
  | host_repairs
  | host_toggles_pause(Few)
  | day_passes

type Steps = List<Step> where it.size <= 24

// The model's clock ticks once for each event. Each day's events happen at about 09:00, between a
// checkout at 08:00 and one at 11:00.
const ticks_a_day = 10_000

data ModelThing {
  name: Text,
  every_days: Int,
  confirmed: Int? = none,
  has_fault: Bool = false,
  repaired: Int? = none,
  is_paused: Bool = false,
}

data ModelGuest { code: Text, started: Int, leaves: Int, unanswered: List<Text> }

type Season {
  cottage: Cottage,
  things: List<ModelThing>,
  guests: List<ModelGuest> = [],
  now: Int = 1,
}

test "a season of guests and repairs goes as the notes say" (steps: Steps) with scenarios {
  set_time_limit(5m)
  play(() => {
    var season = Season { cottage: cottage_with([]), things: [] }
    for i, every_days in [3, 1, 2, 1, 5] {
      _ = add_thing(season.cottage.host, season.cottage.id, "Thing {i}", every_days)
      season.things.push(ModelThing { name: "Thing {i}", every_days })
    }

    for step in steps {
      season.take_step(step)
      season.now += 1
      season.compare()
    }
  })
}

fn Season.take_step(edit self, step: Step) {
  match step {
    :guest_checks_out(verdicts) => {
      @start_guest(has_left: false)
      @answer_all(0, verdicts)
    }
    :guest_starts(has_left) => @start_guest(has_left)
    :guest_answers(nth_latest, verdicts) => @answer_all(nth_latest, verdicts)
    :host_repairs => @repair_first_fault()
    :host_toggles_pause(i) => {
      @things[i].is_paused = not @things[i].is_paused
      id = @cottage.thing(@things[i].name).id
      @cottage.host.send(Server.things.set_paused(@cottage.id, id, @things[i].is_paused))
    }
    :day_passes => {
      move_clock(24h)
      @now += ticks_a_day
    }
  }
}

fn Season.start_guest(edit self, has_left: Bool) {
  day = @now / ticks_a_day
  leaves = day * ticks_a_day + if has_left { -1_000 } else { 1_000 }
  details =
    leaving("Guest", "2027-03-{(day + 1).zero_pad(2)}", if has_left { "08:00" } else { "11:00" })
  code = add_stay(@cottage.host, @cottage.id, details).code

  in_use = @things.filter(thing => not thing.is_paused)
  to_recheck = in_use.filter(thing => thing.repaired is some(at) and at < leaves)
  sound = in_use.filter(thing => not thing.has_fault)
  rest = in_use.filter(thing => not to_recheck.has(thing) and not sound.has(thing))
  var line = to_recheck.sorted_by(thing => thing.repaired else 0)
    + sound.sorted_by(due)
    + rest.sorted_by(due)
  line.truncate(3)
  if line.is_empty() {
    expect start_form(code) fails e and e.message.contains("nothing to ask")
    return
  }

  unanswered = line.map(thing => thing.name)
  expect start_form(code) == unanswered
  @guests.push(ModelGuest { code, started: @now, leaves, unanswered })
}

fn due(thing: ModelThing) -> Int {
  thing.confirmed.map(at => at + thing.every_days * ticks_a_day) else 0
}

fn Season.answer_all(edit self, nth_latest: Int, verdicts: [Verdict]) {
  if @guests.is_empty() { return }
  guest = @guests.remove(@guests.size - 1 - nth_latest % @guests.size)
  for i, name in guest.unanswered {
    if @now > guest.leaves + 3 * ticks_a_day {
      expect reply(guest.code, name, verdicts[i]) fails e and e.message.contains("has closed")
      continue
    }

    reply(guest.code, name, verdicts[i])
    @now += 1
    for edit thing in @things {
      if thing.name == name { apply(edit thing, guest, verdicts[i], @now) }
    }
  }
}

fn apply(edit thing: ModelThing, guest: ModelGuest, verdict: Verdict, now: Int) {
  if verdict is :faulty { (thing.has_fault, thing.repaired) = (true, none) }
  if verdict is not :fine { return }
  if thing.repaired is some(at) and at < guest.started and at < guest.leaves {
    (thing.has_fault, thing.repaired) = (false, none)
  }

  seen = min(now, guest.leaves)
  if not thing.has_fault and (thing.confirmed else seen) <= seen { thing.confirmed = seen }
}

fn Season.repair_first_fault(edit self) {
  i = @things.find_where(thing => thing.has_fault and thing.repaired is none) else return
  repair(@cottage, @things[i].name)
  @things[i].repaired = @now
}

fn Season.compare(self) {
  shown = @cottage.host.send(Server.things.list(@cottage.id))
  expect shown.map(thing => thing.standing.name) == @things.map(thing => @standing(thing))
}

fn Season.standing(self, thing: ModelThing) -> Str {
  if thing.repaired is not none { return "repaired" }
  if thing.has_fault { return "faulty" }
  if thing.confirmed is none { return "unconfirmed" }
  if due(thing) <= @now { "overdue" } else { "confirmed" }
}
