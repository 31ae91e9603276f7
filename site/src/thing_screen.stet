// One thing and its history, where a host edits, flags, pauses or deletes it.
import calls
import icons { Icon }
import router
import widgets/dialog
import ../../src/history
import ../../src/houses
import ../../src/repairs
import ../../src/things { ListedThing }
import ./fault_card { FaultCard }
import ./layout { HouseLayout }
import ./thing_forms { EditThingDialog }
import ./thing_parts { FlagBadge, LastConfirmed, NextLook, StandingBadge }
import ./timeline { Timeline }
import ./wording

view ThingScreen(house_id: Text, id: Text) at "/houses/{house_id}/things/{id}" in HouseLayout {
  live thing = await Server.things.one(house_id, id)
  live faults = await Server.repairs.needed(house_id)
  live past = await Server.history.of_thing(house_id, id)
  live house = await Server.houses.details(house_id)

  <title>{@thing.details.name}</title>
  <header class="thing-heading">
    <hgroup>
      <h2>
        {@thing.details.name}
        <StandingBadge standing={@thing.standing}/>
        if @thing.is_flagged { <FlagBadge/> }
      </h2>
      <p>
        {[@thing.details.room, @thing.details.hint].filter(it => not it.is_blank()).join(" · ")}
      </p>
    </hgroup>
    <ThingButtons house_id={house_id} thing={@thing} may_delete={@past.may_delete}/>
  </header>
  <ul class="cards">
    for fault in @faults if fault.thing_id == id { <FaultCard house_id={house_id} fault={fault}/> }
  </ul>
  if @thing.standing is :repaired {
    <p class="alert primary">
      "The fault clears when a later guest finds this fine. That's one who gets their questions, and checks out, after the repair."
    </p>
  }
  if @thing.is_flagged {
    <p class="alert primary">
      "Each guest who starts is asked about this first, after any repairs. The flag comes off if this becomes faulty, or is found fine by a guest who hadn't already left when it was flagged."
    </p>
  }
  <dl class="facts card">
    <div><dt>"Last confirmed"</dt><dd><LastConfirmed thing={@thing}/></dd></div>
    <div><dt>"How often"</dt><dd>{wording.interval(@thing.details.every_days)}</dd></div>
    <div>
      <dt>"Next look"</dt>
      <dd>
        if @thing.is_paused { "Paused" } else { <NextLook thing={@thing}/> }
      </dd>
    </div>
  </dl>
  <Timeline history={@past} time_zone={@house.time_zone}/>
}

view ThingButtons(house_id: Text, thing: ListedThing, may_delete: Bool) {
  live decision = calls.deciding_on(thing.details)
  var is_editing = false

  fn delete() {
    question = "Delete {thing.details.name}?"
    if await dialog.confirm(question, accept: "Delete it", is_destructive: true) {
      await Server.things.delete(house_id, thing.id, @decision.seen)
      router.replace("/houses/{house_id}")
    }
  }

  <div class="row">
    <button on.click={await Server.things.set_flagged(house_id, thing.id, not thing.is_flagged)}>
      if thing.is_flagged {
        <Icon name={icons.flag_off}/>"Take the flag off"
      } else {
        <Icon name={icons.flag}/>"Ask next"
      }
    </button>
    <button on.click={@is_editing = true}><Icon name={icons.pencil}/>"Edit"</button>
    <button on.click={await Server.things.set_paused(house_id, thing.id, not thing.is_paused)}>
      if thing.is_paused {
        <Icon name={icons.play}/>"Resume"
      } else {
        <Icon name={icons.pause}/>"Pause"
      }
    </button>
    if may_delete {
      <button class="ghost" on.click={await delete()}>"Delete"</button>
    }
  </div>
  if @is_editing {
    <EditThingDialog house_id={house_id} thing={thing} on.close={@is_editing = false}/>
  }
}
