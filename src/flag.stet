// The one thing in a house that a host wants the next guest to look at.

pub data Flag { thing_id: Text, at: Moment }
