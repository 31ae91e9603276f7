// What a house's hosts are told about each guest's mail.
import ./allowance
import ./mailing { Attempt }
import ./outbox
import ./state { State }
import ./stay { Guest, Stay, address_hash, link_hash }

pub type MailStatus =
  | no_address
  | stopped
  | due(at: Moment)
  | due_now
  | nothing_to_ask
  | mailed(at: Moment)
  | reminded(at: Moment)
  | refused
  | finished_unmailed
  | closed_unmailed

pub fn status_of(
  db: State,
  key: (Text, Text),
  saved: Stay,
  guest: Guest,
  now: Moment,
) -> MailStatus {
  address = address_hash(guest.address else return :no_address)
  if db.stops.has((key.0, key.1, address)) { return :stopped }
  is_closed = saved.phase(now) is :closed
  has_questions = outbox.has_questions_left(db, key, saved)
  has_finished = saved.form is not none and not has_questions

  // An earlier link's mail only matters once the current one is sure not to be sent.
  if db.mailing(key).last is some(last)
      and last.address == address
      and (is_closed or has_finished or last.link == link_hash(guest.code)) {
    return outcome_of(last)
  }

  if is_closed { return :closed_unmailed }
  if has_finished { return :finished_unmailed }
  if saved.phase(now) is :open and not has_questions { return :nothing_to_ask }
  due_at = max(saved.leaves_at - stay.opens_before, allowance.next_room_at(db, key.0, now))
  if now < due_at { :due(due_at) } else { :due_now }
}

fn outcome_of(attempt: Attempt) -> MailStatus {
  if attempt.was_refused { return :refused }
  if attempt.kind is :link { :mailed(attempt.at) } else { :reminded(attempt.at) }
}
