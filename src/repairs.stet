// The faults that guests have reported, and the repairs that hosts record.
import calls { Seen }
import server/backend { Tx, User }
import ../share/thing_details { Note }
import ./access { Host }
import ./state { State }
import ./thing { Repair, Thing }

// The latest report of a fault that hasn't been repaired.
pub data Fault {
  key thing_id: Text,
  thing_name: Text,
  is_paused: Bool,
  stay_id: Text,
  guest_name: Text,
  note: Text,
  reported_at: Moment,
}

fn fault_of(db: State, host: Host, thing_id: Str, thing: Thing) -> Fault? {
  :faulty(stay_id) = thing.condition else return none
  answer = host.answer(db, thing_id, stay_id) else panic("a fault is saved with its answer")
  Fault {
    thing_id,
    thing_name: thing.details.name,
    is_paused: thing.is_paused,
    stay_id,
    guest_name: host.guest(db, stay_id).name,
    note: answer.note,
    reported_at: answer.at,
  }
}

// The oldest report comes first.
export query needed(user: User, db: State, house_id: Text) -> List<Fault> {
  host = access.host(db, user, house_id)
  faults = host.things(db).filter_map(entry => fault_of(db, host, entry.id, entry.thing))
  faults.sorted_by(fault => fault.reported_at)
}

// A repair answers the report that the host saw, so a newer one has to be read first.
export mutation record(
  user: User,
  edit db: State,
  edit tx: Tx,
  house_id: Text,
  seen: Seen<Fault>,
  note: Note,
) {
  host = access.host(db, user, house_id)
  thing_id = seen.value.thing_id
  var thing = host.thing(db, thing_id)
  fault = fault_of(db, host, thing_id, thing)
    else fail calls.invalid("This isn't waiting for a repair. Someone may have just recorded one.")
  seen.check_unchanged(fault, "This report has changed since you saw it. Please read it again.")

  thing.condition = :repaired(tx.now)
  thing.is_paused = false  // No guest could check the repair otherwise.
  db.things.put((house_id, thing_id), thing)
  db.repairs.insert((house_id, thing_id, tx.new_id()), Repair {
    host_id: user.id,
    note,
    at: tx.now,
  })
}
