// When a thing that nobody uses makes way for the others. A rest isn't saved, but is worked out
// from the thing's answers.
import ./stay { Answer }
import ./thing { Thing }

// After this many answers of "didn't use it" in a row, a thing is probably wasting a question.
pub const unused_streak = 3

const rest_length = 720h

// `latest` has a thing's most recent answers, the newest first.
pub fn is_often_unused(latest: [Answer]) -> Bool {
  latest.size >= unused_streak and latest[..unused_streak].all(answer => answer.verdict is :unused)
}

// Returns when the thing's rest ends, or none if it isn't resting now.
pub fn end_of_rest(thing: Thing, latest: [Answer], now: Moment) -> Moment? {
  spec is_resting = thing.condition is :sound
    and latest.size >= 3
    and (every i in 0..3 { latest[i].verdict is :unused })
    and now < latest[0].at + 24h * 30
  claim if is_resting { result == latest[0].at + 24h * 30 } else { result is none }

  if thing.condition is not :sound or not is_often_unused(latest) { return none }
  ends_at = latest[0].at + rest_length
  if now < ends_at { ends_at } else { none }
}
