// The frames that go around the screens: one for all of them, one with the navigation, and one for
// visitors.
import avatar { Avatar }
import drafts { UnsavedDrafts }
import icons { Icon }
import router
import widgets/dialog
import widgets/toasts
import widgets/tooltips
import ../../src/account
import ./sign_in { SignInAgain }

// Goes around every screen.
pub view Layout(children: view()) {
  <title>"Rate Book"</title>
  if Server.session_ended { <SignInAgain/> }

  // An invisible screen keeps its typing and its scroll position.
  <div class.signed-out={Server.session_ended}>children()</div>

  // The last title wins, and the screen's may be private.
  if Server.session_ended { <title>"Sign in again"</title> }
}

// Goes around the screens that need an account.
pub view Shell(children: view()) in Layout {
  live me = await Server.account.me()

  task live { await Server.follow_changes() }

  <div class="shell">
    <header>
      <a class="brand" href="/"><Icon name={icons.house}/>"Rate Book"</a>
      <nav>
        <NavLink href="/" section="policies"><Icon name={icons.files}/>"Policies"</NavLink>
        <NavLink href="/quote" section="quote"><Icon name={icons.calculator}/>"Quote"</NavLink>
        <NavLink href="/rates" section="rates"><Icon name={icons.book_open}/>"Rates"</NavLink>
        if @me.role is :actuary {
          <NavLink href="/drafts" section="drafts">
            <Icon name={icons.pencil_ruler}/>"Drafts"
          </NavLink>
          <NavLink href="/people" section="people"><Icon name={icons.users}/>"People"</NavLink>
        }
      </nav>
      <div class="row">
        <a class="me" href="/account" aria-label="Your account">
          <Avatar name={@me.name}/>
          <span class="wide-only">{@me.name}<small>{@me.role.label}</small></span>
        </a>
        <button class="ghost small" on.click={Server.sign_out("/")}>"Sign out"</button>
      </div>
    </header>
    <main class="flow">
      children()
      if @me.role is :actuary { <UnsavedDrafts/> }
    </main>
  </div>
  <dialog.ConfirmDialog/>
  <toasts.ToastList/>
  <tooltips.Tooltips/>
}

// `section` is how the addresses of the link's screens begin.
view NavLink(section: Str, children: view(), ...a) {
  live is_current = (router.segments().first() else "policies") == section

  <a aria-current={if @is_current { "page" }} ...>
    children()
  </a>
}

// Goes around what a visitor sees.
pub view Porch(children: view()) {
  <main class="porch">
    <div class="porch-welcome">
      <Icon name={icons.house}/>
      <p class="porch-name">"Rate Book"</p>
      <p>"Home insurance, priced step by step and explained to the cent."</p>
    </div>
    <div class="stack sign-in">children()</div>
  </main>
}
