// The answers that guests have given.
import ./state { State }
import ./stay { Answer }

// A thing's answers, the newest first. Each comes with its key.
pub fn latest(
  db: State,
  house_id: Str,
  thing_id: Str,
  limit: Int,
) -> List<((Text, Text, Text), Answer)> {
  claim every (key, answer) in result {
    key.0 == house_id and key.1 == thing_id and db.answers.row(key) == answer
  }

  claim every later in 0..result.size {
    every earlier in 0..later { result[earlier].1.at >= result[later].1.at }
  }

  // An answer is only left out if the list is full of those that are as recent.
  claim every stay_id: Text {
    if db.answers.row((house_id, thing_id, stay_id)) is some(other)
        and not result.any(it => it.0 == (house_id, thing_id, stay_id)) {
      result.size >= limit and every (_, answer) in result { answer.at >= other.at }
    }
  }

  by_time = db.answers.all_by(it => it.time).under((house_id, thing_id))
  by_time.reversed().limit(limit).to_list()
}
