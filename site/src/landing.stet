// What someone sees before they've signed in.
import ./layout { Brand }
import ./sign_in { SignInForm }

pub view Landing() {
  <main class="flow narrow">
    <Brand/>
    <SignInForm/>
  </main>
}
