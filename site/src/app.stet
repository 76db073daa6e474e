// The page. Each screen is a view with an address, in one of the files that's imported here.
import calls { CallError }
import drafts
import site
import ./layout { Narrow }
import ./account_screen
import ./contact_screen
import ./fault_editor
import ./faults_screen
import ./guides_screen
import ./help_screen
import ./people_screen
import ./remedies_screen
import ./reset_screens
import ./sign_in { SignInForm }
import ./symptoms_screen
import ./workbench

// A half-written fault may be a defect that hasn't been announced, so it goes at a sign-out.
const config = site.Config { erase_unsent_at_sign_out: true }

// This takes a screen's place if there's no such address, or if a query that the screen awaits is
// refused.
view ErrorPage(error: CallError) at else in Narrow {
  // If a session has just ended, the layout is already offering a sign-in.
  if error.kind is :signed_out and not Server.session_ended {
    <SignInForm/>
  } else {
    <div class="empty">
      <h1>{error.message}</h1>
      <a href="/">"See all the help guides"</a>
    </div>

    // This has what was typed about a fault that someone has since deleted.
    <drafts.UnsavedDrafts/>
  }
}
