// The page. Each screen is a view with an address. To add one, write it in a file of its own and
// import that file here.
import calls { CallError }
import site
import ./layout { Layout }
import ./account_screen
import ./desk_screen
import ./people_screen
import ./plan_screen
import ./reset_screens
import ./sign_in { SignInForm }
import ./stretch_screen
import ./volume_screen
import ./volumes_screen

// The page's settings, which an ordinary app leaves as they are.
const config = site.Config {}

// This takes a screen's place if there's no such address, or if a query that the screen awaits is
// refused.
view ErrorPage(error: CallError) at else in Layout {
  // If a session has just ended, the layout is already offering a sign-in.
  if error.kind is :signed_out and not Server.session_ended {
    <main class="welcome">
      <Definition/>
      <SignInForm/>
    </main>
  } else {
    <main class="flow narrow">
      <h1>{error.message}</h1>
      <a href="/">"Go to your desk"</a>
    </main>
  }
}

view Definition() {
  <div class="definition">
    <p class="eyebrow">"Room in the Dictionary"</p>
    <p><dfn>"room"</dfn> " /ruːm/ " <i>"n."</i></p>
    <p><b>"1."</b> " Space that can be occupied, esp. on a printed page."</p>
    <p>
      <b>"2."</b> " What the editor of S has run out of, and the editor of Q may be able to spare."
    </p>
    <p class="muted">"[Old English " <i>"rūm"</i> ", of Germanic origin.]"</p>
  </div>
}
