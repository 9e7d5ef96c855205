// The page. Each screen is a view with an address. Their files are imported here.
import calls { CallError }
import site
import widgets/dialog
import ../../src/people
import ./layout { Layout }
import ./account_screen
import ./book_screen
import ./matches_screen
import ./pattern_screen
import ./people_screen
import ./reset_screens
import ./together_screen
import ./welcome { Welcome }
import ./writing_screens

// The page's settings are all Stet's defaults.
const config = site.Config {}

// No screen disables someone, changes her role or deletes her invitation without asking first.
claim before Server.people.set_disabled(_, is_disabled) {
  not is_disabled or dialog.confirm returned true
}

claim before Server.people.set_role(_, _) { dialog.confirm returned true }
claim before Server.people.withdraw(_) { dialog.confirm returned true }

// This takes a screen's place if there's no such address, or if a query that the screen awaits is
// refused.
view ErrorPage(error: CallError) at else in Layout {
  // If a session has just ended, the layout is already offering a sign-in.
  if error.kind is :signed_out and not Server.session_ended {
    <Welcome/>
  } else {
    <main class="flow narrow">
      <h1>{error.message}</h1>
      <a href="/">"Go to the book"</a>
    </main>
  }
}
