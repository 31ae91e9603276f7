// One guest on the hosts' list.
import avatar { Avatar }
import calls
import icons { Icon }
import locale
import widgets/dialog
import widgets/menus { Menu, MenuItem }
import widgets/toasts
import ../../src/stays { Asked, ListedStay }
import ./stay_forms { EditStayDialog }
import ./verdict_parts { VerdictBadge }
import ./wording

pub view StayCard(house_id: Text, stay: ListedStay, time_zone: Text, on.share) {
  live name = stay.details.guest_name

  <li class="card stay">
    <div class="stay-heading">
      <Avatar name={@name}/>
      <div class="stay-name">
        <h3>{@name}</h3>
        <small class="muted">
          "Checkout {locale.date(stay.details.day)} at {locale.time(stay.details.time)}"
        </small>
        <p class="muted stay-mail">
          if stay.details.address is some(address) { <span>"{address}"</span> " · " }
          <span class="mail-status" class.danger={stay.mail is :refused}>
            {wording.mail(stay.mail, time_zone)}
          </span>
        </p>
      </div>
      <Progress stay={stay}/>
      <div class="row stay-buttons">
        if stay.phase is not :closed {
          <button aria-label="Link for {@name}" on.click={on.share()}>
            <Icon name={icons.link}/>
            "Link"
          </button>
        }
        <StayMenu house_id={house_id} stay={stay} on.share={await on.share()}/>
      </div>
    </div>
    if not stay.asked.is_empty() {
      <ul class="asked">
        for asked in stay.asked { <AskedThing house_id={house_id} asked={asked}/> }
      </ul>
    }
  </li>
}

view AskedThing(house_id: Text, asked: Asked) {
  <li>
    <a href="/houses/{house_id}/things/{asked.thing_id}">{asked.name}</a>
    if asked.verdict is some(verdict) {
      <VerdictBadge verdict={verdict}/>
    } else {
      <span class="muted">"No answer"</span>
    }
    if not asked.note.is_blank() { <q class="muted">{asked.note}</q> }
  </li>
}

view Progress(stay: ListedStay) {
  live answered = stay.asked.count(asked => asked.verdict is not none)

  match stay.phase {
    _ if @answered < stay.asked.size => <span class="badge warning">
      "{@answered} of {stay.asked.size} answered"
    </span>
    _ if @answered > 0 => <span class="badge success">"Finished"</span>
    :upcoming => <span class="badge">"Not open yet"</span>
    :open => <span class="badge primary">"Ready to start"</span>
    :closed => <span class="badge">"Never started"</span>
  }
}

view StayMenu(house_id: Text, stay: ListedStay, on.share) {
  live name = stay.details.guest_name
  live decision = calls.deciding_on(stay.details)
  var is_editing = false

  action replace_link() {
    skip if running

    detail = "The one that they have now will stop working. Their questions stay the same."
    if await dialog.confirm("Give {@name} a new link?", detail, accept: "Replace it") {
      await Server.stays.replace_link(house_id, stay.id)
      await on.share()
    }
  }

  // Once the form has closed, there's no call for a new link, so this doesn't show it.
  action end_link() {
    skip if running

    detail = "It will stop showing their name and answers to whoever has it. You keep those."
    if await dialog.confirm("End {@name}'s link?", detail, accept: "End it", is_destructive: true) {
      await Server.stays.replace_link(house_id, stay.id)
      toasts.show("{@name}'s link no longer works.", kind: :success)
    }
  }

  action remove() {
    skip if running

    detail = "Their link will stop working."
    if await dialog.confirm(
      "Remove {@name}?",
      detail,
      accept: "Remove them",
      is_destructive: true,
    ) {
      await Server.stays.remove(house_id, stay.id, @decision.seen)
    }
  }

  <Menu class="ghost icon" aria-label="More for {@name}">
    view label() { <Icon name={icons.ellipsis}/> }
    <MenuItem on.click={@is_editing = true}>"Edit"</MenuItem>
    if stay.phase is :closed {
      <MenuItem on.click={end_link()}>"End their link"</MenuItem>
    } else {
      <MenuItem on.click={replace_link()}>"Replace link"</MenuItem>
    }
    if stay.asked.is_empty() { <MenuItem on.click={remove()}>"Remove"</MenuItem> }
  </Menu>
  if @is_editing {
    <EditStayDialog house_id={house_id} stay={stay} on.close={@is_editing = false}/>
  }
}
