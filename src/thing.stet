// One thing in a house: when it's due for a look, and what an answer does to it.
import ../share/thing_details { Note, ThingDetails, Verdict }

pub type Condition =
  | sound
  | faulty(stay_id: Text)  // This is the stay whose guest last marked it so.
  | repaired(at: Moment)   // The fault is still open, until a later guest finds it fine.

pub data Thing {
  details: ThingDetails,
  listed_at: Moment,
  confirmed_at: Moment? = none,
  condition: Condition = :sound,
  is_paused: Bool = false,
}

pub data Repair { host_id: Text, note: Note, at: Moment }

pub fn Thing.due_at(self) -> Moment {
  claim if @confirmed_at is some(last) {
    result == last + 24h * @details.every_days
  } else {
    result == @listed_at
  }

  confirmed = @confirmed_at else return @listed_at
  confirmed + 24h * @details.every_days
}

// A guest's answer, with the times that decide what it counts for.
pub data Report {
  stay_id: Text,
  verdict: Verdict,
  started_at: Moment,
  leaves_at: Moment,
  answered_at: Moment,
  is_out_of_date: Bool,
}

pub fn Thing.hear(edit self, report: Report) {
  spec is_later_guest = old @condition is :repaired(repaired_at)
    and report.started_at > repaired_at
    and report.leaves_at > repaired_at
  spec confirms = report.verdict is :fine and (old @condition is :sound or is_later_guest)

  claim if report.verdict is :faulty and not report.is_out_of_date {
    self == Thing { ..old self, condition: :faulty(report.stay_id) }
  } else if confirms {
    self == Thing { ..old self, condition: :sound, confirmed_at: @confirmed_at }
  } else {
    self == old self
  }

  // The host is never told that a thing was seen after its guest had gone, or that a newer look is
  // an older one.
  claim if confirms {
    spec seen_at = min(report.answered_at, report.leaves_at)
    @confirmed_at == max(seen_at, old @confirmed_at else seen_at)
  }

  match report.verdict {
    :faulty => if not report.is_out_of_date { @condition = :faulty(report.stay_id) }
    :fine => if @can_be_confirmed_by(report) { @confirm(report) }
    :unused => {}
  }
}

fn Thing.can_be_confirmed_by(self, report: Report) -> Bool {
  match @condition {
    :sound => true
    :faulty(_) => false
    :repaired(at) => at < min(report.started_at, report.leaves_at)
  }
}

fn Thing.confirm(edit self, report: Report) {
  // A guest may answer days after they've left.
  seen_at = min(report.answered_at, report.leaves_at)
  @confirmed_at = max(seen_at, @confirmed_at else seen_at)
  @condition = :sound
}
