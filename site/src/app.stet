// The page. Each screen is a view with an address. To add one, write it in a file of its own and
// import that file here.
import calls { CallError }
import site
import widgets/dialog
import ./layout { Layout, Entrance }
import ./account_screen
import ./calls_screen
import ./client_screen
import ./clients_screen
import ./model_screen
import ./models_screen
import ./people_screen
import ./reset_screens
import ./shelves_screen
import ./sign_in { SignInForm }
import ./workshop_screen
import ../../src/models
import ../../src/workshop
import ../../src/space
import ../../src/undo

// These can't be undone, so the page asks first.
claim before Server.workshop.mark(_, _) { dialog.confirm returned true }
claim before Server.space.move_in(_, _) { dialog.confirm returned true }
claim before Server.undo.apply(_) { dialog.confirm returned true }

// Only the chief can tell a hull that's back from a number that was typed by mistake.
claim before Server.models.bring_back(_, _) { dialog.confirm returned true }

// The browser draws every screen, so that dates are written day first.
const config = site.Config { render: :in_browser }

// This takes a screen's place if there's no such address, or if a query that the screen awaits is
// refused.
view ErrorPage(error: CallError) at else in Layout {
  // If a session has just ended, the layout is already offering a sign-in.
  if error.kind is :signed_out and not Server.session_ended {
    <Entrance><SignInForm/></Entrance>
  } else {
    <div class="stack lobby"><h1>{error.message}</h1><a href="/">"Back to the book"</a></div>
  }
}
