// Saves guests' answers, with all that follows from each, and reads them back.
import ../share/thing_details { Note, Verdict }
import ./access { Visit }
import ./state { State }
import ./stay { Answer, Form }
import ./thing { TimedAnswer }

// The caller has checked that this guest may answer about this thing.
pub fn save(
  edit db: State,
  visit: Visit,
  form: Form,
  thing_id: Str,
  verdict: Verdict,
  note: Note,
  now: Moment,
) {
  is_out_of_date =
    verdict is :faulty and db.was_repaired_since(visit.house_id, thing_id, visit.stay.leaves_at)
  answer = Answer { verdict, note, at: now, link: visit.link, is_out_of_date }
  db.answers.insert((visit.house_id, thing_id, visit.stay_id), answer)
  update_thing(edit db, visit.house_id, thing_id, TimedAnswer {
    stay_id: visit.stay_id,
    verdict,
    started_at: form.started_at,
    leaves_at: visit.stay.leaves_at,
    answered_at: now,
    is_out_of_date,
  })
}

// Its flag may come off too.
fn update_thing(edit db: State, house_id: Str, thing_id: Str, answer: TimedAnswer) {
  was = db.things.get((house_id, thing_id)) else panic("a thing that was asked about is kept")
  var thing = copy was
  thing.hear(answer)
  if db.flags.get(house_id) is some(flag)
      and flag.thing_id == thing_id
      and flag.comes_off(was, thing) {
    db.flags.remove(house_id)
  }

  db.things.put((house_id, thing_id), thing)
}

// A thing's answers, the newest first. Each comes with its key.
pub fn latest(
  db: State,
  house_id: Str,
  thing_id: Str,
  limit: Int,
) -> List<((Text, Text, Text), Answer)> {
  claim every (key, answer) in result {
    key.0 == house_id and key.1 == thing_id and db.answers.row(key) == answer
  }

  claim every later in 0..result.size {
    every earlier in 0..later { result[earlier].1.at >= result[later].1.at }
  }

  // An answer is only left out if the list is full of those that are as recent.
  claim every stay_id: Text {
    if db.answers.row((house_id, thing_id, stay_id)) is some(other)
        and not result.any(it => it.0 == (house_id, thing_id, stay_id)) {
      result.size >= limit and every (_, answer) in result { answer.at >= other.at }
    }
  }

  by_time = db.answers.all_by(it => it.time).under((house_id, thing_id))
  by_time.reversed().limit(limit).to_list()
}
