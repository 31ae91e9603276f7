// A fault that guests have reported, and the dialog for recording its repair.
import calls
import icons { Icon }
import widgets/dialog
import widgets/relative_time { RelativeTime }
import widgets/toasts
import ../../share/fault { Fault, Report }
import ../../src/repairs

pub view FaultCard(house_id: Text, fault: Fault) {
  live decision = calls.deciding_on(fault.summary())
  var is_recording = false

  <li class="card fault">
    <Icon name={icons.triangle_alert}/>
    <div>
      <h3><a href="/houses/{house_id}/things/{fault.thing_id}">{fault.thing_name}</a></h3>
      <ReportList reports={fault.reports}/>
    </div>
    <button aria-label="Record a repair of {fault.thing_name}" on.click={@is_recording = true}>
      <Icon name={icons.wrench}/>
      "Record a repair"
    </button>
    if @is_recording {
      <dialog.Dialog aria-label="Record a repair" on.close={@is_recording = false}>
        <form
          on.submit={
            await Server.repairs.record(house_id, @decision.seen, form)
            toasts.show("The repair is recorded.", kind: :success)
          }
        >
          <hgroup>
            <h2>"{fault.thing_name} is repaired?"</h2>
            <p>
              if fault.is_paused { "It will no longer be paused. " }
              "The next guest is asked about it first. The fault clears if they find it fine."
            </p>
          </hgroup>
          <div class="message"><ReportList reports={fault.reports}/></div>
          <div><label>"What was done (optional)" <textarea name="note"></textarea></label></div>
          <footer>
            <button type="button" on.click={@is_recording = false}>"Cancel"</button>
            <button class="primary">"Mark as repaired"</button>
          </footer>
        </form>
      </dialog.Dialog>
    }
  </li>
}

view ReportList(reports: [Report]) {
  <ol class="reports">
    for report in reports {
      <li>
        if not report.note.is_blank() { <p><q>{report.note}</q></p> }
        <small class="muted">
          "Reported by {report.guest_name}, "
          <RelativeTime at={report.at} is_past={true}/>
        </small>
      </li>
    }
  </ol>
}
