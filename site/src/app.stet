// The page. Each screen is a view with an address. To add one, write it in a file of its own and
// import that file here.
import calls { CallError }
import site
import ./layout { Layout, Porch }
import ./account_screen
import ./books_screen
import ./draft_screen
import ./drafts_screen
import ./import_screen
import ./people_screen
import ./policies_screen
import ./policy_screen
import ./quote_screen
import ./renewal_screen
import ./reset_screens
import ./sign_in { SignInForm }

// An agent may use this computer next, so a draft's unsaved edits mustn't stay on it.
const config = site.Config { erase_unsent_at_sign_out: true }

// This takes a screen's place if there's no such address, or if a query that the screen awaits is
// refused.
view ErrorPage(error: CallError) at else in Layout {
  // If a session has just ended, the layout is already offering a sign-in.
  if error.kind is :signed_out and not Server.session_ended {
    <Porch><SignInForm/></Porch>
  } else {
    <div class="empty">
      <h1>{error.message}</h1>
      <a href="/">"Go to the policies"</a>
    </div>
  }
}
