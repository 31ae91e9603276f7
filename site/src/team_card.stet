// A house's hosts, and the link that invites another.
import avatar { Avatar }
import icons { Icon }
import locale
import router
import widgets/dialog
import ../../src/cohosts { Team, Teammate }
import ./links { copy_text }

pub view TeamCard(house_id: Text, team: Team) {
  <section class="card stack team">
    <hgroup>
      <h2>"Hosts"</h2>
      <p>"A co-host can do all that the owner can, except invite and remove people."</p>
    </hgroup>
    <ul class="list">
      for teammate in team.hosts { <TeammateRow house_id={house_id} teammate={teammate}/> }
    </ul>
    if team.may_invite {
      <Inviting house_id={house_id} invited_until={team.invited_until}/>
    }
  </section>
}

view TeammateRow(house_id: Text, teammate: Teammate) {
  fn leave() {
    if await dialog.confirm(
      "Stop hosting this house?",
      accept: "Stop hosting",
      is_destructive: true,
    ) {
      await Server.cohosts.remove(house_id, teammate.id)
      router.replace("/")
    }
  }

  fn remove() {
    detail = "They may have copied guests' links. You can replace or end those under Guests."
    if await dialog.confirm(
      "Remove {teammate.name}?",
      detail,
      accept: "Remove them",
      is_destructive: true,
    ) {
      await Server.cohosts.remove(house_id, teammate.id)
    }
  }

  <li>
    <Avatar name={teammate.name}/>
    <div>
      {teammate.name}
      <small>
        if teammate.is_owner { "Owner" } else { "Co-host" }
      </small>
    </div>
    if teammate.may_remove and teammate.is_me {
      <button on.click={await leave()}>"Leave"</button>
    } else if teammate.may_remove {
      <button aria-label="Remove {teammate.name}" on.click={await remove()}>"Remove"</button>
    }
  </li>
}

// The server can't show a link again, so it's only here until the screen is left.
view Inviting(house_id: Text, invited_until: Moment?) {
  var link = ""

  if invited_until is some(expiry) {
    if not @link.is_empty() { <p class="message">{@link}</p> }
    <p class="muted">"Your invitation works for one person, until {locale.date_time(expiry)}."</p>
    <div class="row">
      if not @link.is_empty() {
        <button on.click={await copy_text(@link)}>"Copy invitation"</button>
      }
      <button class="ghost" on.click={await Server.cohosts.withdraw(house_id)}>
        "Withdraw it"
      </button>
    </div>
  } else {
    <button
      on.click={
        code = await Server.cohosts.invite(house_id)
        @link = "{links.origin}/invitations/{code}"
      }
    >
      <Icon name={icons.user_plus}/>
      "Invite a co-host"
    </button>
  }
}
