// The one thing in a house that a host wants the next guest to look at.
import ./thing { Thing }

pub data Flag { thing_id: Text, at: Moment }

// Takes the flagged thing as it was before an answer, and as it is after it.
pub fn Flag.comes_off(self, before: Thing, after: Thing) -> Bool {
  if after.condition is :faulty(_) { return true }
  after.confirmed_at != before.confirmed_at and after.confirmed_at is some(date) and date > @at
}
