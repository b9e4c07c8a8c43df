// What a visitor sees.
import ./lander_drawing { Moonscape }
import ./sign_in { SignInForm }

pub view Welcome() {
  <div class="stack welcome">
    <Moonscape/>
    <hgroup>
      <h1>"Good Neighbors on the Lander"</h1>
      <p>"Find the instruments that yours can share a deck with."</p>
    </hgroup>
    <SignInForm/>
  </div>
}
