// A fault that's waiting for a repair, as its hosts see it.

// One guest's answer of "faulty".
pub data Report { key stay_id: Text, guest_name: Text, note: Text, at: Moment }

// These are the reports since a thing's last repair, the newest first.
pub type Reports = List<Report> where not it.is_empty()

pub data Fault { key thing_id: Text, thing_name: Text, is_paused: Bool, reports: Reports }

// What a host has to have seen to record a repair. Older reports only change with the latest, so
// the page needn't send them back, however many there are.
pub data FaultSummary { thing_id: Text, thing_name: Text, is_paused: Bool, latest: Report }

pub fn Fault.summary(self) -> FaultSummary {
  FaultSummary {
    thing_id: @thing_id,
    thing_name: @thing_name,
    is_paused: @is_paused,
    latest: @reports[0],
  }
}
