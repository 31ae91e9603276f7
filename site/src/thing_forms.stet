// The dialogs for adding a thing and editing one.
import editing { Draft }
import widgets/dialog
import ../../share/thing_details { Days, ThingDetails }
import ../../src/things { ListedThing }
import ./layout { Field }

table Interval | days: Days | label: Str {
  weekly       | 7          | "Weekly"
  monthly      | 30         | "Monthly"
  quarterly    | 90         | "Quarterly"
  yearly       | 365        | "Yearly"
}

pub view NewThingDialog(house_id: Text, on.close) {
  var draft = Draft<ThingDetails>.blank().preset((edit thing) => thing.every_days.set(30))

  <dialog.Dialog aria-label="New thing" on.close={on.close()}>
    <form
      edits={edit @draft}
      key={house_id}
      on.submit={
        _ = await Server.things.add(house_id, form)
        on.close()
      }
    >
      <h2>"What's worth checking?"</h2>
      <ThingFields thing={edit @draft}/>
      <footer>
        <button type="button" on.click={on.close()}>"Cancel"</button>
        <button class="primary">"Add to the list"</button>
      </footer>
    </form>
  </dialog.Dialog>
}

pub view EditThingDialog(house_id: Text, thing: ListedThing, on.close) {
  var draft = Draft.of(thing.details)

  <dialog.Dialog aria-label="Edit this thing" on.close={on.close()}>
    <form
      edits={edit @draft}
      key={thing.id}
      on.submit={
        await Server.things.update(house_id, thing.id, form)
        on.close()
      }
    >
      <h2>"Edit this thing"</h2>
      <ThingFields thing={edit @draft}/>
      <footer>
        <button type="button" on.click={on.close()}>"Cancel"</button>
        <button class="primary">"Save"</button>
      </footer>
    </form>
  </dialog.Dialog>
}

view ThingFields(edit thing: Draft<ThingDetails>) {
  <div class="field-pair">
    <Field label="Thing" value={edit @thing.name} placeholder="Shower drain" required/>
    <Field label="Where (optional)" value={edit @thing.room} placeholder="Bathroom"/>
  </div>
  <Field
    label="What to ask the guest (optional)"
    value={edit @thing.hint}
    placeholder="Did the water run away quickly?"
  />
  <div class="interval">
    <Field label="Days between looks" inputmode="numeric" value={edit @thing.every_days} required/>
    <div class="segmented" role="group" aria-label="Usual intervals">
      for interval in Interval.all key interval {
        <button
          type="button"
          aria-pressed={@thing.every_days.value() == interval.days}
          on.click={@thing.every_days.set(interval.days)}
        >
          {interval.label}
        </button>
      }
    </div>
  </div>
}
