// A house's guests, where a host adds each checkout and gets its link.
import icons { Icon }
import ../../src/houses
import ../../src/stays
import ./layout { HouseLayout }
import ./paste_dialog { PasteDialog }
import ./stay_card { StayCard }
import ./stay_forms { NewStayDialog, ShareDialog }

view GuestsScreen(
  house_id: Text,
  before: Text? = none,
) at "/houses/{house_id}/guests" in HouseLayout {
  live current = await Server.stays.current(house_id)
  live past = await Server.stays.past(house_id, before)
  live house = await Server.houses.details(house_id)
  var is_adding = false
  var is_pasting = false
  var paste_report: Text? = none
  var shared_id: Text? = none

  <header>
    <hgroup>
      <h2>"Coming up and just left"</h2>
      <p>"Each guest gets a link of their own, and needs no account."</p>
    </hgroup>
    <div class="row">
      <button on.click={(@is_pasting, @paste_report) = (true, none)}>
        <Icon name={icons.clipboard_paste}/>"Paste bookings"
      </button>
      <button class="primary" on.click={@is_adding = true}>
        <Icon name={icons.plus}/>"Add a guest"
      </button>
    </div>
  </header>
  if @paste_report is some(report) { <p class="alert success" role="status">{report}</p> }
  if @current.stays.is_empty() {
    <div class="empty">
      <Icon name={icons.luggage}/>
      <p>"Nobody is due to check out. Add your next guest, and send them their link."</p>
    </div>
  }
  <ul class="cards current">
    for stay in @current.stays {
      <StayCard
        house_id={house_id}
        stay={stay}
        time_zone={@house.time_zone}
        on.share={@shared_id = stay.id}
      />
    }
  </ul>

  if not @past.stays.is_empty() {
    <section class="stack">
      <h2>"Earlier guests"</h2>
      <ul class="cards past">
        for stay in @past.stays {
          <StayCard house_id={house_id} stay={stay} time_zone={@house.time_zone}/>
        }
      </ul>
    </section>
  }
  <nav class="row" aria-label="Pages">
    if before is not none { <a href="/houses/{house_id}/guests">"Latest guests"</a> }
    if @past.next is some(next) {
      <a href="/houses/{house_id}/guests?before={next}" class="end">"Older guests"</a>
    }
  </nav>

  if @is_adding {
    <NewStayDialog
      house_id={house_id}
      current={@current}
      on.add={(@is_adding, @shared_id) = (false, some(value))}
      on.close={@is_adding = false}
    />
  }
  if @is_pasting {
    <PasteDialog
      house_id={house_id}
      on.add={(@is_pasting, @paste_report) = (false, some(value))}
      on.close={@is_pasting = false}
    />
  }
  if @current.stays.first_where(stay => stay.id == @shared_id) is some(shared) {
    <ShareDialog stay={shared} on.close={@shared_id = none}/>
  }
}
