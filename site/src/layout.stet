// What the screens share.
import avatar { Avatar }
import icons { Icon }
import router
import widgets/dialog
import widgets/toasts
import ../../src/account
import ../../src/houses
import ./sign_in { SignInAgain }

// Goes around every screen.
pub view Layout(children: view()) {
  <title>"Three Questions"</title>
  if Server.session_ended { <SignInAgain/> }

  // An invisible screen keeps its typing and its scroll position.
  <div class.signed-out={Server.session_ended}>children()</div>
  <dialog.ConfirmDialog/>
  <toasts.ToastList/>

  // The last title wins, and the screen's may be private.
  if Server.session_ended { <title>"Sign in again"</title> }
}

// For a short screen that needs no account.
pub view PlainLayout(children: view()) in Layout {
  <main class="flow narrow"><Brand/>children()</main>
}

// For the screens that need an account.
pub view HostLayout(children: view()) in Layout {
  live name = await Server.account.my_name()

  // Guests' answers and co-hosts' changes show as they're saved.
  task live { await Server.follow_changes() }

  <div class="shell">
    <header>
      <Brand/>
      <div class="row end">
        <a class="account-link" href="/account" aria-label="Your account">
          <Avatar name={@name}/>
          <span class="wide-only">{@name}</span>
        </a>
        <button class="ghost" on.click={Server.sign_out("/")}>"Sign out"</button>
      </div>
    </header>
    <main class="flow">children()</main>
  </div>
}

pub view HouseLayout(house_id: Text, children: view()) at "/houses/{house_id}" in HostLayout {
  live house = await Server.houses.details(house_id)
  live section = router.segments().get(2) else ""

  <title>{@house.name}</title>
  <div class="house-heading">
    <a class="back" href="/"><Icon name={icons.arrow_left}/>"All houses"</a>
    <h1>{@house.name}</h1>
    <nav aria-label="This house">
      <a href="/houses/{house_id}" aria-current={if @section is "" | "things" { "page" }}>
        "Overview"
      </a>
      <a href="/houses/{house_id}/guests" aria-current={if @section == "guests" { "page" }}>
        "Guests"
      </a>
      <a href="/houses/{house_id}/settings" aria-current={if @section == "settings" { "page" }}>
        "Settings"
      </a>
    </nav>
  </div>
  children()
}

pub view Brand() {
  <a class="brand" href="/"><Icon name={icons.house_heart}/>"Three Questions"</a>
}

// An input and its label. If what's typed is refused, Stet puts the reason after the label, inside
// the div.
pub view Field(label: Str, ...input) {<div><label>{label} <input .../></label></div>}
