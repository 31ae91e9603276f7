// One thing in a house: when it's due for a look, and what an answer does to it.
import ../share/thing_details { Note, ThingDetails, Verdict }

pub type Condition =
  | sound
  | faulty(stay_id: Text)  // This is the stay whose guest last marked it so.
  | repaired(at: Moment)   // The fault is still open, until a later guest finds it fine.

pub data Thing {
  details: ThingDetails,
  listed_at: Moment,
  confirmed_at: Moment? = none,
  condition: Condition = :sound,
  is_paused: Bool = false,
}

pub data Repair { host_id: Text, note: Note, at: Moment }

pub fn Thing.due_at(self) -> Moment {
  claim if @confirmed_at is some(last) {
    result == last + 24h * @details.every_days
  } else {
    result == @listed_at
  }

  confirmed = @confirmed_at else return @listed_at
  confirmed + 24h * @details.every_days
}

// A guest's answer, with the times that decide what it counts for.
pub data TimedAnswer {
  stay_id: Text,
  verdict: Verdict,
  started_at: Moment,
  leaves_at: Moment,
  answered_at: Moment,
  is_out_of_date: Bool,
}

pub fn Thing.hear(edit self, answer: TimedAnswer) {
  spec is_later_guest = old @condition is :repaired(repaired_at)
    and answer.started_at > repaired_at
    and answer.leaves_at > repaired_at
  spec confirms = answer.verdict is :fine and (old @condition is :sound or is_later_guest)

  claim if answer.verdict is :faulty and not answer.is_out_of_date {
    self == Thing { ..old self, condition: :faulty(answer.stay_id) }
  } else if confirms {
    self == Thing { ..old self, condition: :sound, confirmed_at: @confirmed_at }
  } else {
    self == old self
  }

  // The host is never told that a thing was seen after its guest had gone, or that a newer look is
  // an older one.
  claim if confirms {
    spec seen_at = min(answer.answered_at, answer.leaves_at)
    @confirmed_at == max(seen_at, old @confirmed_at else seen_at)
  }

  match answer.verdict {
    :faulty => if not answer.is_out_of_date { @condition = :faulty(answer.stay_id) }
    :fine => if @can_be_confirmed_by(answer) { @confirm(answer) }
    :unused => {}
  }
}

fn Thing.can_be_confirmed_by(self, answer: TimedAnswer) -> Bool {
  match @condition {
    :sound => true
    :faulty(_) => false
    :repaired(at) => at < min(answer.started_at, answer.leaves_at)
  }
}

fn Thing.confirm(edit self, answer: TimedAnswer) {
  // A guest may answer days after they've left.
  seen_at = min(answer.answered_at, answer.leaves_at)
  @confirmed_at = max(seen_at, @confirmed_at else seen_at)
  @condition = :sound
}
