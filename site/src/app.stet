// The page. Each screen is a view with an address. To add one, write it in a file of its own and
// import that file here.
import calls { CallError }
import site
import ./layout { Doorway, Layout }
import ./account_screen
import ./application_screens
import ./board_screen
import ./organizations_screen
import ./people_screen
import ./register_screen
import ./reset_screens
import ./sign_in { SignInForm }
import ./thread_screen
import ./ties_screen

const config = site.Config {}

// This takes a screen's place if there's no such address, or if a query that the screen awaits is
// refused.
view ErrorPage(error: CallError) at else in Layout {
  // If a session has just ended, the layout is already offering a sign-in.
  if error.kind is :signed_out and not Server.session_ended {
    <main><SignInForm/></main>
  } else {
    <main><Doorway heading={error.message}><a href="/">"Go to the board"</a></Doorway></main>
  }
}
