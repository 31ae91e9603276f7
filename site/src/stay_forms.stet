// The dialogs for adding a guest, editing their stay and sharing their link.
import editing { Draft }
import icons { Icon }
import widgets/dialog
import ../../share/stay_details { StayDetails }
import ../../src/stays { CurrentStays, ListedStay }
import ./layout { Field }
import ./links { copy_text }
import ./wording

pub view NewStayDialog(house_id: Text, current: CurrentStays, on.add: Text, on.close) {
  var draft = Draft<StayDetails>.blank().preset((edit stay) => {
    stay.day.set(current.next_day)
    stay.time.set(current.usual_time)
  })

  <dialog.Dialog aria-label="New guest" on.close={on.close()}>
    <form
      edits={edit @draft}
      key={house_id}
      on.submit={
        id = await Server.stays.add(house_id, form)
        await on.add(id)
      }
    >
      <h2>"Who's checking out?"</h2>
      <StayFields stay={edit @draft}/>
      <footer>
        <button type="button" on.click={on.close()}>"Cancel"</button>
        <button class="primary">"Make their link"</button>
      </footer>
    </form>
  </dialog.Dialog>
}

pub view EditStayDialog(house_id: Text, stay: ListedStay, on.close) {
  var draft = Draft.of(stay.details)

  <dialog.Dialog aria-label="Edit this stay" on.close={on.close()}>
    <form
      edits={edit @draft}
      key={stay.id}
      on.submit={
        await Server.stays.update(house_id, stay.id, form)
        on.close()
      }
    >
      <h2>"Edit this stay"</h2>
      <StayFields stay={edit @draft}/>
      if stay.details.address is not none {
        <p class="alert warning">
          "Changing or clearing this address replaces their link, since a stranger may have it. The old link will stop working."
        </p>
      }
      <footer>
        <button type="button" on.click={on.close()}>"Cancel"</button>
        <button class="primary">"Save"</button>
      </footer>
    </form>
  </dialog.Dialog>
}

view StayFields(edit stay: Draft<StayDetails>) {
  <Field label="Guest's name" value={edit @stay.guest_name} autocomplete="off" required/>
  <div class="field-pair">
    <Field label="Checkout day" type="date" value={edit @stay.day} required/>
    <Field label="Time at the house" type="time" value={edit @stay.time} required/>
  </div>
  <Field
    label="Email address (optional)"
    type="email"
    value={edit @stay.address}
    autocomplete="off"
  />
}

// Hosts already talk to their guests through a booking site, so they paste this there.
pub view ShareDialog(stay: ListedStay, on.close) {
  live link = "{links.origin}/checkout/{stay.code}"
  live message = wording.message_to_guest(stay.details.guest_name, @link)

  <dialog.Dialog aria-label="Their link" class="stack" on.close={on.close()}>
    <hgroup>
      <h2>"Send this to {stay.details.guest_name}"</h2>
      <p>
        "The link is theirs alone. They can answer from a day before checkout until 3 days after."
      </p>
    </hgroup>
    <p class="message">{@message}</p>
    <footer class="row">
      <button class="ghost" on.click={on.close()}>"Done"</button>
      <button class="end" on.click={await copy_text(@link)}>"Copy link"</button>
      <button class="primary" autofocus on.click={await copy_text(@message)}>
        <Icon name={icons.clipboard_copy}/>
        "Copy message"
      </button>
    </footer>
  </dialog.Dialog>
}
