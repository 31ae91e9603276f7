// The faults that guests have reported, and the repairs that hosts record.
import calls { Seen }
import server/backend { Tx, User }
import ../share/thing_details { Note }
import ./access { Host }
import ./state { State }
import ./stay { Answer }
import ./thing { Repair, Thing }

pub data Report { key stay_id: Text, guest_name: Text, note: Text, at: Moment }

// A fault that hasn't been repaired.
pub data Fault {
  key thing_id: Text,
  thing_name: Text,
  is_paused: Bool,
  latest: Report,
  earlier: List<Report>,  // the others since the last repair, the newest first
}

fn report_of(db: State, host: Host, stay_id: Str, answer: Answer) -> Report {
  Report { stay_id, guest_name: host.guest(db, stay_id).name, note: answer.note, at: answer.at }
}

fn fault_of(db: State, host: Host, thing_id: Str, thing: Thing) -> Fault? {
  claim every other_id: Text {
    if succeeds
        and thing.condition is :faulty(_)
        and access.unrepaired(db, host.house_id, thing_id, other_id) is some(other) {
      result is some(fault) and fault.thing_id == thing_id and fault.shows(other_id, other)
    }
  }

  :faulty(stay_id) = thing.condition else return none
  answer = host.answer(db, thing_id, stay_id) else panic("a fault is saved with its answer")
  earlier = host.reports_since_repair(db, thing_id).filter(((id, _)) => id != stay_id)
  Fault {
    thing_id,
    thing_name: thing.details.name,
    is_paused: thing.is_paused,
    latest: report_of(db, host, stay_id, answer),
    earlier: earlier.map(((id, other)) => report_of(db, host, id, other)),
  }
}

// The fault whose latest report is the oldest comes first.
export query needed(user: User, db: State, house_id: Text) -> List<Fault> {
  // No report that still needs a repair is hidden, and each has its own note and time.
  claim every thing_id: Text {
    every stay_id: Text {
      if succeeds and access.unrepaired(db, house_id, thing_id, stay_id) is some(answer) {
        any fault in result { fault.thing_id == thing_id and fault.shows(stay_id, answer) }
      }
    }
  }

  host = access.host(db, user, house_id)
  listed = host.things(db)
  var faults = List<Fault>()
  for done, (thing_id, thing) in listed {
    invariant every (id, _) in listed[..done] {
      every stay_id: Text {
        if access.unrepaired(db, house_id, id, stay_id) is some(answer) {
          any fault in faults { fault.thing_id == id and fault.shows(stay_id, answer) }
        }
      }
    }

    if fault_of(db, host, thing_id, thing) is some(fault) { faults.push(fault) }
  }

  faults.sorted_by(fault => fault.latest.at)
}

spec fn Fault.shows(self, stay_id: Str, answer: Answer) -> Bool {
  @latest.is_of(stay_id, answer) or any report in @earlier { report.is_of(stay_id, answer) }
}

spec fn Report.is_of(self, stay_id: Str, answer: Answer) -> Bool {
  @stay_id == stay_id and @note == answer.note and @at == answer.at
}

// A repair answers the report that the host saw, so a newer one has to be read first. Earlier
// reports only change with the latest, so the page needn't send them back, however many there are.
export mutation record(
  user: User,
  edit db: State,
  edit tx: Tx,
  house_id: Text,
  seen: Seen<Fault>,
  note: Note,
) {
  host = access.host(db, user, house_id)
  thing_id = seen.value.thing_id
  var thing = host.thing(db, thing_id)
  fault = fault_of(db, host, thing_id, thing)
    else fail calls.invalid("This isn't waiting for a repair. Someone may have just recorded one.")
  seen.check_unchanged(
    Fault { ..fault, earlier: seen.value.earlier },
    "This report has changed since you saw it. Please read it again.",
  )

  thing.condition = :repaired(tx.now)
  thing.is_paused = false  // No guest could check the repair otherwise.
  db.things.put((house_id, thing_id), thing)
  db.repairs.insert((house_id, thing_id, tx.new_id()), Repair {
    host_id: user.id,
    note,
    at: tx.now,
  })
}
