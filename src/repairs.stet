// The faults that guests have reported, and the repairs that hosts record.
import calls { Seen }
import server/backend { Tx, User }
import ../share/fault { Fault, FaultSummary, Report }
import ../share/thing_details { Note }
import ./access { Host }
import ./state { State }
import ./stay { Answer }
import ./thing { Repair, Thing }

// The fault whose latest report is the oldest comes first.
export query needed(user: User, db: State, house_id: Text) -> List<Fault> {
  // No report that still needs a repair is hidden, and each has its own note and time.
  claim every thing_id: Text {
    every stay_id: Text {
      if succeeds and unrepaired(db, house_id, thing_id, stay_id) is some(answer) {
        any fault in result { fault.thing_id == thing_id and shows(fault, stay_id, answer) }
      }
    }
  }

  host = access.host(db, user, house_id)
  listed = host.things(db)
  var faults = List<Fault>()
  for done, (thing_id, thing) in listed {
    invariant every (id, _) in listed[..done] {
      every stay_id: Text {
        if unrepaired(db, house_id, id, stay_id) is some(answer) {
          any fault in faults { fault.thing_id == id and shows(fault, stay_id, answer) }
        }
      }
    }

    if fault_of(db, host, thing_id, thing) is some(fault) { faults.push(fault) }
  }

  faults.sorted_by(fault => fault.reports[0].at)
}

fn fault_of(db: State, host: Host, thing_id: Str, thing: Thing) -> Fault? {
  claim every stay_id: Text {
    if succeeds
        and thing.condition is :faulty(_)
        and unrepaired(db, host.house_id, thing_id, stay_id) is some(answer) {
      result is some(fault) and fault.thing_id == thing_id and shows(fault, stay_id, answer)
    }
  }

  :faulty(marked_by) = thing.condition else return none
  reports = reports_since_repair(db, host, thing_id, marked_by).map(((stay_id, answer)) => Report {
    stay_id,
    guest_name: host.guest(db, stay_id).name,
    note: answer.note,
    at: answer.at,
  })

  Fault { thing_id, thing_name: thing.details.name, is_paused: thing.is_paused, reports }
}

// The answers of "faulty" since a thing's last repair, apart from those that were out of date. Each
// comes with its stay's id, the newest first. The one that last marked the thing is the newest,
// even if its time is the same as another's, or the server's clock had been put back.
fn reports_since_repair(
  db: State,
  host: Host,
  thing_id: Str,
  marked_by: Str,
) -> List<(Text, Answer)> {
  claim every (stay_id, answer) in result {
    db.answers.row((host.house_id, thing_id, stay_id)) == answer
      and answer.verdict is :faulty
      and not answer.is_out_of_date
  }

  claim every stay_id: Text {
    if unrepaired(db, host.house_id, thing_id, stay_id) is some(answer) {
      result.has((stay_id, answer))
    }
  }

  repaired_at = host.latest_repairs(db, thing_id, 1).first()?.at
  var reports = host.latest_answers(db, thing_id, Int.max_value()).filter(((stay_id, answer)) => {
    was_repaired = repaired_at is some(at) and answer.at < at and stay_id != marked_by
    answer.verdict is :faulty and not answer.is_out_of_date and not was_repaired
  })

  reports.sort_by(((stay_id, _)) => stay_id != marked_by)
  reports
}

// This stay's report of a fault, unless it was out of date or a repair has come after it.
spec fn unrepaired(db: State, house_id: Str, thing_id: Str, stay_id: Str) -> Answer? {
  answer = try db.answers.row((house_id, thing_id, stay_id))
  is_open = db.things.row((house_id, thing_id))?.condition is some(:faulty(_)) and every id: Text {
    if db.repairs.row((house_id, thing_id, id)) is some(repair) { repair.at <= answer.at }
  }

  if is_open and answer.verdict is :faulty and not answer.is_out_of_date { answer } else { none }
}

spec fn shows(fault: Fault, stay_id: Str, answer: Answer) -> Bool {
  any report in fault.reports {
    report.stay_id == stay_id and report.note == answer.note and report.at == answer.at
  }
}

// A repair answers the report that the host saw, so a newer one has to be read first.
export mutation record(
  user: User,
  edit db: State,
  edit tx: Tx,
  house_id: Text,
  seen: Seen<FaultSummary>,
  note: Note,
) {
  host = access.host(db, user, house_id)
  thing_id = seen.value.thing_id
  var thing = host.thing(db, thing_id)
  fault = fault_of(db, host, thing_id, thing)
    else fail calls.invalid("This isn't waiting for a repair. Someone may have just recorded one.")
  seen.check_unchanged(
    fault.summary(),
    "This report has changed since you saw it. Please read it again.",
  )

  thing.condition = :repaired(tx.now)
  thing.is_paused = false  // No guest could check the repair otherwise.
  db.things.put((house_id, thing_id), thing)
  db.repairs.insert((house_id, thing_id, tx.new_id()), Repair {
    host_id: user.id,
    note,
    at: tx.now,
  })
}
