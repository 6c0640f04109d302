// The page. Each screen is a view with an address, in one of the files that's imported here.
import calls { CallError }
import site
import ./layout { Porch }
import ./account_screen
import ./disputes_screen
import ./flags_screen
import ./lay_out_screen
import ./people_screen
import ./plot_screen
import ./plots_screen
import ./reset_screens
import ./settings_screen
import ./sign_in { SignInForm }
import ./trial_form
import ./trials_screen
import ./varieties_screen
import ./walk_screen

const config = site.Config {}

// This takes a screen's place if there's no such address, or if a query that the screen awaits is
// refused.
view ErrorPage(error: CallError) at else in Porch {
  // If a session has just ended, the layout is already offering a sign-in.
  if error.kind is :signed_out and not Server.session_ended {
    <SignInForm/>
  } else {
    <h1>{error.message}</h1>
    <a href="/">"Go to the trials"</a>
  }
}
