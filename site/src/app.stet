// The page. Each screen is a view with an address, in one of the files that's imported here.
import calls { CallError }
import ./account_screen
import ./catalog_screen
import ./home_screen
import ./layout { Doorstep, Layout }
import ./notices_screen
import ./order_screen
import ./paper_form_screens
import ./paper_screen
import ./papers_screen
import ./people_screen
import ./puzzle_screen
import ./replace_screen
import ./reset_screens
import ./run_screen
import ./runs_screen
import ./sign_in { SignInForm }
import ./stock_screen

// This takes a screen's place if there's no such address, or if a query that the screen awaits is
// refused.
view ErrorPage(error: CallError) at else in Layout {
  <Doorstep>
    // If a session has just ended, the layout is already offering a sign-in.
    if error.kind is :signed_out and not Server.session_ended {
      <SignInForm/>
    } else {
      <h1>{error.message}</h1>
      <a href="/">"Go to the front page"</a>
    }
  </Doorstep>
}
