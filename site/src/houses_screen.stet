// A host's first screen, which lists their houses.
import editing { Draft }
import icons { Icon }
import locale
import router
import time
import widgets/dialog
import ../../share/house_details { HouseDetails }
import ../../src/houses { ListedHouse }
import ./house_fields { HouseFields }
import ./layout { HostLayout }
import ./summary_parts { TallyBar }
import ./wording

view HousesScreen() at "/" in HostLayout {
  live my_houses = await Server.houses.list()
  var is_adding = false

  <title>"Your houses"</title>
  <header>
    <h1>"Your houses"</h1>
    <button class="primary" on.click={@is_adding = true}>
      <Icon name={icons.plus}/>
      "Add a house"
    </button>
  </header>
  if @my_houses.is_empty() {
    <div class="empty">
      <Icon name={icons.house}/>
      <h2>"Start with your first house"</h2>
      <p>"List what's worth checking there, and each guest will look at three things for you."</p>
    </div>
  }
  <ul class="houses">
    for house in @my_houses { <HouseCard house={house}/> }
  </ul>
  if @is_adding { <NewHouseDialog on.close={@is_adding = false}/> }
}

view HouseCard(house: ListedHouse) {
  live tally = house.tally

  <li>
    <a class="card stack" href="/houses/{house.id}">
      <h2>{house.name}</h2>
      <TallyBar tally={@tally}/>
      <p class="muted">{wording.confirmed_share(@tally)}</p>
      <div class="row">
        if @tally.faulty > 0 {
          <span class="badge standing faulty">"{@tally.faulty} faulty"</span>
        }
        if @tally.repaired > 0 {
          <span class="badge standing repaired">"{@tally.repaired} to recheck"</span>
        }
        if @tally.due > 0 {
          <span class="badge standing overdue">"{@tally.due} due a look"</span>
        }
      </div>
    </a>
  </li>
}

view NewHouseDialog(on.close) {
  var draft = Draft<HouseDetails>.blank().preset((edit house) => {
    house.time_zone.set(locale.zone_name() else "")
    house.usual_checkout.set(time.TimeOfDay { hour: 11, minute: 0, second: 0, ms: 0 })
  })

  <dialog.Dialog aria-label="New house" on.close={on.close()}>
    <form
      edits={edit @draft}
      key={1}
      on.submit={
        id = await Server.houses.add(form)
        router.push("/houses/{id}")
      }
    >
      <h2>"New house"</h2>
      <HouseFields house={edit @draft}/>
      <footer>
        <button type="button" on.click={on.close()}>"Cancel"</button>
        <button class="primary">"Add house"</button>
      </footer>
    </form>
  </dialog.Dialog>
}
