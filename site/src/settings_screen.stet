// A house's details, and its hosts.
import editing { Draft }
import widgets/toasts
import ../../src/cohosts
import ../../src/houses
import ./house_fields { HouseFields }
import ./layout { HouseLayout }
import ./team_card { TeamCard }

view SettingsScreen(house_id: Text) at "/houses/{house_id}/settings" in HouseLayout {
  live details = await Server.houses.details(house_id)
  live team = await Server.cohosts.team(house_id)
  var draft = Draft.of(@details)

  <div class="columns settings">
    <form
      class="card"
      edits={edit @draft}
      key={house_id}
      on.submit={
        await Server.houses.update(house_id, form)
        toasts.show("Saved", kind: :success)
      }
    >
      <h2>"The house"</h2>
      <HouseFields house={edit @draft}/>
      if @draft.time_zone.text() != @details.time_zone {
        <p class="alert warning">
          "Each guest who hasn't started, and whose form hasn't closed, keeps their checkout's date and time, now in the new zone. Other checkouts stay at the same moment, so they may show another time."
        </p>
      }
      <footer><button class="primary">"Save"</button></footer>
    </form>
    <TeamCard house_id={house_id} team={@team}/>
  </div>
}
