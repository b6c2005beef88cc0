// What the screens share.
import avatar { Avatar }
import drafts
import icons { Icon }
import router
import widgets/dialog
import widgets/menus
import widgets/toasts
import widgets/tooltips
import ../../src/account
import ./sign_in { SignInAgain }
import ./signing_out { sign_out }

// Goes around every screen.
pub view Layout(children: view()) {
  <title>"Three Things to Practice"</title>
  if Server.session_ended { <SignInAgain/> }

  // An invisible screen keeps its typing and its scroll position.
  <div class.signed-out={Server.session_ended}>children()</div>

  // The last title wins, and the screen's may be private.
  if Server.session_ended { <title>"Sign in again"</title> }
}

// Goes around the screens that need an account.
pub view Shell(children: view()) in Layout {
  live name = await Server.account.my_name()
  live is_chair = await Server.account.is_chair()

  task live { await Server.follow_changes() }

  <div class="shell">
    <header>
      <Brand/>
      <nav>
        <NavLink section="" href="/"><Icon name={icons.mic}/>"Meeting"</NavLink>
        <NavLink section="habits" href="/habits"><Icon name={icons.target}/>"My habits"</NavLink>
        <NavLink section="advice" href="/advice">
          <Icon name={icons.message_square_quote}/>"Advice"
        </NavLink>
        <NavLink section="talks" href="/talks"><Icon name={icons.list}/>"Talks"</NavLink>
        <NavLink section="club" href="/club"><Icon name={icons.users}/>"Club"</NavLink>
      </nav>
      <menus.Menu class="ghost account" aria-label="Account menu">
        view label() {
          <Avatar name={@name}/><span class="name">{@name}</span>
        }
        <menus.MenuLink href="/account">"Your account"</menus.MenuLink>
        if @is_chair { <menus.MenuLink href="/people">"People"</menus.MenuLink> }
        <menus.MenuItem on.click={sign_out()}>"Sign out"</menus.MenuItem>
      </menus.Menu>
    </header>
    <main class="flow">
      children()
      <drafts.UnsavedDrafts/>
    </main>
  </div>
  <dialog.ConfirmDialog/>
  <toasts.ToastList/>
  <tooltips.Tooltips/>
}

// A narrow frame for what a visitor can see.
pub view Lobby(children: view()) {
  <main class="flow narrow lobby">
    <Brand/>
    children()
  </main>
}

view Brand() {
  <a class="brand" href="/"><Icon name={icons.speech}/>"Three Things"</a>
}

view NavLink(section: Str, children: view(), ...a) {
  <a aria-current={if (router.segments().first() else "") == section { "page" }} ...>
    children()
  </a>
}

// An input and its label. If what's typed is refused, Stet puts the reason after the label, inside
// the div.
pub view Field(label: Str, ...input) {<div><label>{label} <input .../></label></div>}

pub view Named(name: Str) {
  <span class="named">
    <Avatar name={name} aria-hidden="true"/><span class="name">{name}</span>
  </span>
}
