// What has happened to one thing.
import server/backend { User }
import ../share/thing_details { Verdict }
import ./access
import ./account
import ./state { State }

pub type Deed = answered(Verdict) | repaired
pub data Event { at: Moment, who: Text, deed: Deed, note: Text, is_out_of_date: Bool = false }

// `events` has the newest first. Older answers are still on their guests' cards.
pub data History { events: List<Event>, has_older: Bool, may_delete: Bool }

const max_events = 50

export query of_thing(user: User, db: State, house_id: Text, thing_id: Text) -> History {
  host = access.host(db, user, house_id)
  _ = host.thing(db, thing_id)
  answers = host.latest_answers(db, thing_id, max_events + 1).map(((stay_id, answer)) => Event {
    at: answer.at,
    who: host.guest(db, stay_id).name,
    deed: :answered(answer.verdict),
    note: answer.note,
    is_out_of_date: answer.is_out_of_date,
  })

  repairs = host.latest_repairs(db, thing_id, max_events + 1).map(repair => Event {
    at: repair.at,
    who: account.name_of(db, repair.host_id),
    deed: :repaired,
    note: repair.note,
  })

  var events = (answers + repairs).sorted_by(event => -event.at.micros())
  has_older = events.size > max_events
  events.truncate(max_events)
  History { events, has_older, may_delete: not db.was_asked_about(thing_id) }
}
