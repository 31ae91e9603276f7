// What someone sees before they've signed in.
import icons { Icon }
import router
import ./layout { Brand }
import ./sign_in { SignInForm }

pub view Landing() {
  <main class="landing">
    <div class="pitch">
      <Brand/>
      <h1>"Inspect your rental from a thousand miles away"</h1>
      <p>"No guest wants a forty-point checklist. Any guest can answer three questions."</p>
    </div>
    <div class="entrance stack">
      if router.segments().first() == "invitations" {
        <p class="alert primary">"To accept your invitation, sign in or create an account."</p>
      }
      <SignInForm/>
      <p class="muted">
        "Here as a guest? Open the link that your host sent. You need no account."
      </p>
    </div>
    <ul class="steps">
      <Step
        title="List what's worth checking"
        detail="The shower drain every two weeks, the porch light once a month."
      >
        <Icon name={icons.list_checks}/>
      </Step>
      <Step
        title="Each guest gets the three most overdue"
        detail="At checkout they tap fine, faulty or didn't use it."
      >
        <Icon name={icons.luggage}/>
      </Step>
      <Step
        title="Know that repairs really worked"
        detail="A fault stays open until a later guest finds it fine."
      >
        <Icon name={icons.wrench}/>
      </Step>
    </ul>
  </main>
}

view Step(title: Str, detail: Str, children: view()) {
  <li>
    <span class="step-icon">children()</span>
    <div><h2>{title}</h2><p class="muted">{detail}</p></div>
  </li>
}
