// A house's hosts, and the link that invites another.
import avatar { Avatar }
import icons { Icon }
import locale
import router
import sha256
import widgets/dialog
import ../../src/cohosts { OpenInvitation, Team, Teammate }
import ./links { copy_text }

pub view TeamCard(house_id: Text, team: Team) {
  <section class="card stack team">
    <hgroup>
      <h2>"Hosts"</h2>
      <p>"A co-host can do all that the owner can, except invite and remove people."</p>
    </hgroup>
    <ul class="list">
      for teammate in team.hosts { <TeammateRow house_id={house_id} teammate={teammate}/> }
    </ul>
    if team.may_invite {
      <Inviting house_id={house_id} invitation={team.invitation}/>
    }
  </section>
}

view TeammateRow(house_id: Text, teammate: Teammate) {
  fn leave() {
    if await dialog.confirm(
      "Stop hosting this house?",
      accept: "Stop hosting",
      is_destructive: true,
    ) {
      await Server.cohosts.remove(house_id, teammate.id)
      router.replace("/")
    }
  }

  fn remove() {
    detail = "They may have copied guests' links. You can replace or end those under Guests."
    if await dialog.confirm(
      "Remove {teammate.name}?",
      detail,
      accept: "Remove them",
      is_destructive: true,
    ) {
      await Server.cohosts.remove(house_id, teammate.id)
    }
  }

  <li>
    <Avatar name={teammate.name}/>
    <div>
      {teammate.name}
      <small>
        if teammate.is_owner { "Owner" } else { "Co-host" }
      </small>
    </div>
    if teammate.may_remove and teammate.is_me {
      <button on.click={await leave()}>"Leave"</button>
    } else if teammate.may_remove {
      <button aria-label="Remove {teammate.name}" on.click={await remove()}>"Remove"</button>
    }
  </li>
}

// The server can't show a link again, so it's only here until the screen is left.
view Inviting(house_id: Text, invitation: OpenInvitation?) {
  var code = ""
  live link = "{links.origin}/invitations/{@code}"

  // Another invitation may have taken the place of the one that was made here.
  live has_link = invitation?.code_hash == sha256.sha256(@code)

  if invitation is some(open) {
    if @has_link { <p class="message">{@link}</p> }
    <p class="muted">
      "Your invitation works for one person, until {locale.date_time(open.expires_at)}."
    </p>
    <div class="row">
      if @has_link {
        <button on.click={await copy_text(@link)}>"Copy invitation"</button>
      }
      <button class="ghost" on.click={await Server.cohosts.withdraw(house_id)}>
        "Withdraw it"
      </button>
    </div>
  } else {
    <button on.click={@code = await Server.cohosts.invite(house_id)}>
      <Icon name={icons.user_plus}/>
      "Invite a co-host"
    </button>
  }
}
