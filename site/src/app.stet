// The page. Each screen is a view with an address. To add one, write it in a file of its own and
// import that file here.
import calls { CallError }
import site
import ./layout { Layout, Masthead }
import ./account_screen
import ./families_screen
import ./family_form
import ./family_screen
import ./history_screen
import ./list_screen
import ./offers_screen
import ./people_screen
import ./places_screen
import ./reset_screens
import ./sign_in { SignInForm }

// A draft has a family's contact details, and the office's computers may be shared.
const config = site.Config { erase_unsent_at_sign_out: true }

// This takes a screen's place if there's no such address, or if a query that the screen awaits is
// refused.
view ErrorPage(error: CallError) at else in Layout {
  <Masthead>
    // If a session has just ended, the layout is already offering a sign-in.
    if error.kind is :signed_out and not Server.session_ended {
      <SignInForm/>
      <p class="muted">"No account? Ask the registrar to invite you."</p>
    } else {
      <h1>{error.message}</h1>
      <p><a href="/">"Go to the waiting list"</a></p>
    }
  </Masthead>
}
