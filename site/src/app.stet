// The page. Each screen is a view with an address, in one of the files that's imported here.
import calls { CallError }
import site
import ./layout { Branded, Layout }
import ./account_screen
import ./floor_screen
import ./item_screen
import ./movements_screen
import ./people_screen
import ./reset_screens
import ./results_screen
import ./setup_screen
import ./sign_in { SignInForm }
import ./stocktakes_screen
import ./till_screen

const config = site.Config {}

// This takes a screen's place if there's no such address, or if a query that the screen awaits is
// refused.
view ErrorPage(error: CallError) at else in Layout {
  // If a session has just ended, the layout is already offering a sign-in.
  if error.kind is :signed_out and not Server.session_ended {
    <Branded><SignInForm/></Branded>
  } else {
    <div class="empty">
      <h1>{error.message}</h1>
      <a class="button" href="/">"Back to the count"</a>
    </div>
  }
}
