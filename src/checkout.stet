// The form that a guest fills in. Guests have no accounts, so each call has the code in their link.
import calls
import server/backend { Now, Tx, User }
import ../share/stay_details { GuestName }
import ../share/thing_details { Note, Verdict }
import ./access { Visit }
import ./answers
import ./fault_mail
import ./queue
import ./state { State }
import ./stay { Form, Question }

pub data GuestQuestion {
  key thing_id: Text,
  name: Text,
  room: Text,
  hint: Text,
  verdict: Verdict?,
  note: Text,
}

// This is all that a guest is ever sent.
pub data GuestPage {
  house_name: Text,
  welcome: Text,
  time_zone: Text,
  guest_name: GuestName,
  opens_at: Moment,
  phase: stay.Phase,
  is_own_house: Bool,
  has_address: Bool,
  is_mail_stopped: Bool,
  questions: List<GuestQuestion>,  // This is empty until they start.
}

// Opening a link changes nothing, since a chat app may open it days early to make a preview.
export query page(user: User?, db: State, now: Now, code: Text) -> GuestPage by anyone {
  // A guest is always shown their saved questions, which never change, with their own answers.
  claim every key: (Text, Text) {
    if access.opens(db, code, key) and db.stays.row(key) is some(saved) {
      succeeds
        and result.questions.size == saved.questions().size
        and every i in 0..result.questions.size {
          is_shown_as(saved.questions()[i], db, key, result.questions[i])
        }
    }
  }

  visit = access.visit(db, code)
  GuestPage {
    house_name: visit.house.name,
    welcome: visit.house.welcome,
    time_zone: visit.house.time_zone,
    guest_name: visit.guest_name,
    opens_at: visit.stay.leaves_at - stay.opens_before,
    phase: visit.stay.phase(now),
    is_own_house: user is some(signed_in) and db.is_host(signed_in.id, visit.house_id),
    has_address: visit.address is not none,
    is_mail_stopped: visit.is_stopped(db),
    questions: visit.stay.questions().map(question => shown(db, visit, question)),
  }
}

fn shown(db: State, visit: Visit, question: Question) -> GuestQuestion {
  given = visit.own_answer(db, question.thing_id)
  GuestQuestion {
    thing_id: question.thing_id,
    name: question.name,
    room: question.room,
    hint: question.hint,
    verdict: given?.verdict,
    note: given?.note else "",
  }
}

spec fn is_shown_as(
  question: Question,
  db: State,
  stay_key: (Text, Text),
  sent: GuestQuestion,
) -> Bool {
  given = db.answers.row((stay_key.0, question.thing_id, stay_key.1))
  (sent.thing_id, sent.name, sent.room, sent.hint)
      == (question.thing_id, question.name, question.room, question.hint)
    and (sent.verdict, sent.note) == (given?.verdict, given?.note else "")
}

// Starting again, as from a second phone, leaves the questions as they are.
export mutation start(edit db: State, edit tx: Tx, code: Text) by anyone {
  // The rules would all hold if every guest were turned away, so this says when one gets a form.
  claim succeeds == any key: (Text, Text) {
    may_fill_in(old db, code, key, tx.user_id, tx.now)
      and ((old db).stays.row(key)?.form is not none or (old db).has_things_in_use(key.0))
  }

  // They then have a form, and nothing but their own stay has changed.
  claim if succeeds {
    identical(db, State { ..old db, stays: db.stays }) and every key: (Text, Text) {
      if access.opens(old db, code, key) {
        db.stays.row(key)?.form is not none
      } else {
        db.stays.row(key) == (old db).stays.row(key)
      }
    }
  }

  visit = access.visit(db, code)
  visit.check_may_answer(db, tx.user_id, tx.now)
  if visit.stay.form is not none { return }

  questions = queue.questions_for(db, visit.house_id, visit.stay.leaves_at, tx.now)
  if questions.is_empty() {
    fail calls.invalid("Your host has nothing to ask just now. Thanks for looking in!")
  }

  var started = visit.stay
  started.form = Form { started_at: tx.now, questions, link: visit.link }
  db.stays.put((visit.house_id, visit.stay_id), started)
}

export mutation answer(
  edit db: State,
  edit tx: Tx,
  code: Text,
  thing_id: Text,
  verdict: Verdict,
  note: Note = "",
) by anyone {
  claim succeeds == any key: (Text, Text) {
    may_fill_in(old db, code, key, tx.user_id, tx.now)
      and (old db).stays.row(key)?.form is some(started)
      and started.asks_about(thing_id)
      and (old db).answers.row((key.0, thing_id, key.1)) is none
  }

  // What's saved is what the guest said, and it touches no other answer or thing, nor their flags.
  claim every key: (Text, Text) {
    if succeeds and access.opens(old db, code, key) {
      db.answers.row((key.0, thing_id, key.1)) is some(saved)
        and (saved.verdict, saved.note) == (verdict, note)
        and db.answers.differs_only_at((old db).answers, (key.0, thing_id, key.1))
        and db.things.differs_only_at((old db).things, (key.0, thing_id))
        and (identical(db.flags, (old db).flags)
          or ((old db).is_flagged(key.0, thing_id)
            and db.flags.row(key.0) is none
            and db.flags.differs_only_at((old db).flags, key.0)))
        and identical(db, State {
          ..old db,
          answers: db.answers,
          things: db.things,
          flags: db.flags,
        })
    }
  }

  visit = access.visit(db, code)
  visit.check_may_answer(db, tx.user_id, tx.now)
  form = form_awaiting(db, visit, thing_id)
  answers.save(edit db, visit, form, thing_id, verdict, note, tx.now)
  if verdict is :faulty {
    fault_mail.tell_hosts(db, edit tx, visit.house_id, thing_id, visit.stay_id)
  }
}

// Fails unless the guest has been asked about this thing, and hasn't answered.
fn form_awaiting(db: State, visit: Visit, thing_id: Str) -> Form {
  form = visit.stay.form else fail calls.invalid("Start your form first.")
  if not form.asks_about(thing_id) { fail calls.not_found("That isn't one of your questions.") }
  if visit.own_answer(db, thing_id) is not none {
    fail calls.invalid("That has already been answered with your link.")
  }

  form
}

export mutation stop_mail(edit db: State, code: Text) by anyone {
  claim identical(db, State { ..old db, stops: db.stops })
  claim every key: (Text, Text) {
    if access.opens(old db, code, key) and access.saved_guest(old db, key)?.address is some(own) {
      succeeds and db.stops.row((key.0, key.1, stay.address_hash(own))) is not none
    }
  }

  visit = access.visit(db, code)
  address = visit.address else fail calls.invalid("Your host has no email address for you.")
  db.stops.put((visit.house_id, visit.stay_id, address), visit.link)
}

spec fn may_fill_in(
  db: State,
  code: Str,
  stay_key: (Text, Text),
  user_id: Str,
  now: Moment,
) -> Bool {
  saved = db.stays.row(stay_key) else return false
  access.opens(db, code, stay_key)
    and saved.phase(now) is :open
    and not db.is_host(user_id, stay_key.0)
}
