// The frames that go around the screens.
import avatar { Avatar }
import icons { Icon }
import router
import widgets/dialog
import widgets/menus
import widgets/toasts
import ../../src/account
import ./sign_in { SignInAgain }

// Goes around every screen.
pub view Layout(children: view()) {
  <title>"Fair Language Partners"</title>
  if Server.session_ended { <SignInAgain/> }

  // An invisible screen keeps its typing and its scroll position.
  <div class.signed-out={Server.session_ended}>children()</div>
  <dialog.ConfirmDialog/>
  <toasts.ToastList/>

  // The last title wins, and the screen's may be private.
  if Server.session_ended { <title>"Sign in again"</title> }
}

// Goes around the screens that need no account.
pub view VisitorLayout(children: view()) in Layout { <main class="flow narrow">children()</main> }

// Goes around a member's screens.
pub view Shell(children: view()) in Layout {
  live name = await Server.account.my_name()
  live is_host = await Server.account.is_host()

  // A partner's invitation or confirmation shows without a reload.
  task live { await Server.follow_changes() }

  <div class="shell">
    <header>
      <a class="brand" href="/"><Icon name={icons.scale}/>"Fair Language Partners"</a>
      <nav>
        <a href="/" aria-current={if is_in("") or is_in("partners") { "page" }}>
          <Icon name={icons.messages_square}/>"Partners"
        </a>
        <a href="/find" aria-current={if is_in("find") { "page" }}>
          <Icon name={icons.search}/>"Find"
        </a>
        <a href="/profile" aria-current={if is_in("profile") { "page" }}>
          <Icon name={icons.user_round}/>"Profile"
        </a>
        if @is_host {
          <a href="/languages" aria-current={if is_in("languages") { "page" }}>
            <Icon name={icons.languages}/>"Languages"
          </a>
          <a href="/people" aria-current={if is_in("people") { "page" }}>
            <Icon name={icons.users}/>"People"
          </a>
        }
      </nav>
      <div class="row"><AccountMenu name={@name}/></div>
    </header>
    <main class="flow">children()</main>
  </div>
}

fn is_in(section: Str) -> Bool { (router.segments().first() else "") == section }

view AccountMenu(name: Str) {
  <menus.Menu aria-label="Account menu" class="ghost">
    view label() {
      <Avatar name={name}/><span class="wide-only own-name">{name}</span>
    }
    <menus.MenuLink href="/account">"Your account"</menus.MenuLink>
    <menus.MenuItem on.click={Server.sign_out("/")}>"Sign out"</menus.MenuItem>
  </menus.Menu>
}

// An input and its label. If what's typed is refused, Stet puts the reason after the label, inside
// the div.
pub view Field(label: Str, ...input) {<div><label>{label} <input .../></label></div>}
