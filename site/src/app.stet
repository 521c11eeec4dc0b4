// The page. Each screen is a view with an address, in a file that's imported here.
import calls { CallError }
import site
import ./layout { Horizon, Layout }
import ./account_screen
import ./looks_screen
import ./pair_screens
import ./people_screen
import ./reset_screens
import ./sign_in { SignInForm }
import ./storm_screen
import ./storms_screen

// A crew may share a phone, so nothing that was entered stays there after a sign-out.
const config = site.Config { erase_unsent_at_sign_out: true }

// This takes a screen's place if there's no such address, or if a query that the screen awaits is
// refused.
view ErrorPage(error: CallError) at else in Layout {
  // If a session has just ended, the layout is already offering a sign-in.
  if error.kind is :signed_out and not Server.session_ended {
    <Horizon><SignInForm/></Horizon>
  } else {
    <div class="stack refusal">
      <h1>{error.message}</h1>
      <a href="/">"Go to the storms"</a>
    </div>
  }
}
