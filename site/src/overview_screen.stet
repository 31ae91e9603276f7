// A house's first screen, which says how each thing in it is doing.
import icons { Icon }
import ../../src/overview
import ../../src/repairs
import ../../src/things { ListedThing }
import ./fault_card { FaultCard }
import ./ideas { Ideas }
import ./layout { HouseLayout }
import ./summary_parts { Health, NextQuestions }
import ./thing_forms { NewThingDialog }
import ./thing_parts { StandingBadge }
import ./thing_table { ThingTable }

view OverviewScreen(house_id: Text) at "/houses/{house_id}" in HouseLayout {
  live summary = await Server.overview.summary(house_id)
  live all_things = await Server.things.list(house_id)
  live all_faults = await Server.repairs.needed(house_id)
  live faults = @all_faults.filter(fault => not fault.is_paused)
  live in_use = @all_things.filter(thing => not thing.is_paused)
  live paused = @all_things.filter(thing => thing.is_paused)
  var is_adding = false

  if not @faults.is_empty() {
    <section class="stack">
      <h2>"Needs a repair"</h2>
      <ul class="cards">
        for fault in @faults { <FaultCard house_id={house_id} fault={fault}/> }
      </ul>
    </section>
  }
  if @in_use.is_empty() {
    <div class="empty">
      <Icon name={icons.list_checks}/>
      <h2>"What would you check if you were there?"</h2>
      <p>"List those things, and how often each needs a look."</p>
      <AddButton on.click={@is_adding = true}/>
    </div>
  } else {
    <div class="columns summary">
      <Health summary={@summary}/>
      <NextQuestions house_id={house_id} up_next={@summary.up_next}/>
    </div>
    <section class="card stack">
      <ThingTable house_id={house_id} things={@in_use}>
        <AddButton on.click={@is_adding = true}/>
      </ThingTable>
    </section>
  }
  <Ideas house_id={house_id} listed={@all_things}/>
  if not @paused.is_empty() { <PausedThings house_id={house_id} paused={@paused}/> }
  if @is_adding {
    <NewThingDialog house_id={house_id} on.close={@is_adding = false}/>
  }
}

view AddButton(...button) {
  <button class="primary" ...><Icon name={icons.plus}/>"Add a thing"</button>
}

view PausedThings(house_id: Text, paused: [ListedThing]) {
  <section class="paused">
    <hgroup><h2>"Paused"</h2><p>"Guests aren't asked about these."</p></hgroup>
    <ul class="list">
      for thing in paused {
        <li>
          <div><a href="/houses/{house_id}/things/{thing.id}">{thing.details.name}</a></div>
          if thing.standing is :faulty | :repaired { <StandingBadge standing={thing.standing}/> }
        </li>
      }
    </ul>
  </section>
}
