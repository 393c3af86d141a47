// What the screens share.
import avatar { Avatar }
import form_state
import icons { Icon }
import router
import widgets/dialog
import widgets/menus
import widgets/toasts
import ../../src/account
import ./sign_in { SignInAgain }

// Goes around every screen.
pub view Layout(children: view()) {
  <title>"Stepping Out"</title>
  if Server.session_ended { <SignInAgain/> }

  // Put any header in here too. An invisible screen keeps its typing and its scroll position.
  <div class.signed-out={Server.session_ended}>children()</div>

  // The last title wins, and the screen's may be private.
  if Server.session_ended { <title>"Sign in again"</title> }
}

// Goes around the screens that need an account.
pub view Shell(children: view()) in Layout {
  live me = await Server.account.me()

  task live { await Server.follow_changes() }

  <div class="shell">
    <header>
      <a class="brand" href="/"><Icon name={icons.door_open}/>"Stepping Out"</a>
      <nav>
        <NavLink href="/" section="applications">
          <Icon name={icons.messages_square}/>"Applications"
        </NavLink>
        <NavLink href="/ties" section="ties"><Icon name={icons.link}/>"My ties"</NavLink>
        <NavLink href="/organizations" section="organizations">
          <Icon name={icons.building_2}/>"Organizations"
        </NavLink>
        if @me.allowed.has(:oversee) {
          <NavLink href="/register" section="register">
            <Icon name={icons.book_open}/>"Register"
          </NavLink>
        }
        if @me.allowed.has(:manage_people) {
          <NavLink href="/people" section="people"><Icon name={icons.users}/>"People"</NavLink>
        }
      </nav>
      <div class="row"><AccountMenu name={@me.name}/></div>
    </header>
    children()
  </div>
  <dialog.ConfirmDialog/>
  <toasts.ToastList/>
}

view NavLink(section: Str, children: view(), ...a) {
  live is_current = (router.segments().first() else "applications") == section

  <a aria-current={if @is_current { "page" }} ...>
    children()
  </a>
}

view AccountMenu(name: Str) {
  <menus.Menu class="ghost" aria-label="Account">
    view label() {
      <Avatar name={name}/>
      <span class="wide-only"><bdi>{name}</bdi></span>
    }
    <menus.MenuLink href="/account">"Change your password"</menus.MenuLink>
    <menus.MenuItem on.click={Server.sign_out("/")}>"Sign out"</menus.MenuItem>
  </menus.Menu>
}

// The card that's shown to someone who isn't signed in.
pub view Doorway(heading: Str, children: view()) {
  <div class="doorway">
    <p class="wordmark"><Icon name={icons.door_open}/>"Stepping Out of the Room"</p>
    <div class="card stack">
      <h1>{heading}</h1>
      children()
    </div>
  </div>
}

// The end of a form that's in a dialog.
pub view FormButtons(label: Str, on.cancel) {
  <footer>
    <button type="button" on.click={on.cancel()}>"Cancel"</button>
    <button class="primary">{label}</button>
  </footer>
}

// For a form that isn't kept on the device, whose text a reload would lose.
pub view AskBeforeLeaving(form_id: Str) {
  task ask {
    run while form_state.is_dirty(form_id)

    await router.ask_before_leaving("Leave, and lose what you've typed?")
  }
}

// An input and its label. If what's typed is refused, Stet puts the reason after the label, inside
// the div.
pub view Field(label: Str, ...input) {<div><label>{label} <input .../></label></div>}
