// What the screens share.
import avatar { Avatar }
import icons { Icon }
import router
import widgets/dialog
import widgets/menus
import widgets/toasts
import widgets/tooltips
import ../../src/account
import ../../src/holds
import ./sign_in { SignInAgain }

// Goes around every screen.
pub view Layout(children: view()) {
  <title>"Orchard Market Clearances"</title>
  if Server.session_ended { <SignInAgain/> }

  // An invisible screen keeps its typing and its scroll position.
  <div class.signed-out={Server.session_ended}>
    children()
    <dialog.ConfirmDialog/>
    <toasts.ToastList/>
    <tooltips.Tooltips/>
  </div>

  // The last title wins, and the screen's may be private.
  if Server.session_ended { <title>"Sign in again"</title> }
}

// Goes around the screens that need an account.
pub view Shell(children: view()) in Layout {
  live me = await Server.account.me()
  live held = await Server.holds.count()

  // A spray that's logged in an orchard has to show in the packhouse at once.
  task live { await Server.follow_changes() }

  <div class="shell side">
    <header>
      <a class="brand" href="/"><Logo/>"Clearances"</a>
      <nav>
        <NavLink section="holds">
          <Icon name={icons.octagon_pause}/>"Holds"
          if @held > 0 { <span class="badge warning end">"{@held}"</span> }
        </NavLink>
        if @me.may.has(:pack) {
          <NavLink section="pallets"><Icon name={icons.boxes}/>"Pallets"</NavLink>
          <NavLink section="consignments"><Icon name={icons.container}/>"Consignments"</NavLink>
        }
        <NavLink section="blocks"><Icon name={icons.sprout}/>"Blocks"</NavLink>
        <NavLink section="waits"><Icon name={icons.hourglass}/>"Waits"</NavLink>
        if @me.may.has(:manage) {
          <NavLink section="people"><Icon name={icons.users}/>"People"</NavLink>
        }
      </nav>
      <AccountMenu me={@me}/>
    </header>
    <main class="flow">children()</main>
  </div>
}

view NavLink(section: Str, children: view()) {
  <a href="/{section}" aria-current={if router.segments().first() == section { "page" }}>
    children()
  </a>
}

view AccountMenu(me: account.Me) {
  <div class="row">
    <menus.Menu class="ghost account" aria-label="Account menu">
      view label() {
        <Avatar name={me.name}/>
        <span class="wide-only">{me.name}<small>{me.role.title}</small></span>
      }
      <menus.MenuLink href="/account"><Icon name={icons.key_round}/>"Your account"</menus.MenuLink>
      <menus.MenuItem on.click={Server.sign_out("/")}>
        <Icon name={icons.log_out}/>"Sign out"
      </menus.MenuItem>
    </menus.Menu>
  </div>
}

// Goes around what's shown without the navigation, such as the sign-in form.
pub view Porch(children: view()) {
  <main class="porch">
    <hgroup>
      <Logo/>
      <strong>"Orchard Market Clearances"</strong>
      <p class="muted">"From the spray diary to the markets still open to each pallet."</p>
    </hgroup>
    children()
  </main>
}

// A slice of kiwifruit.
view Logo() {
  <svg class="logo" viewBox="-16 -16 32 32" aria-hidden="true">
    <circle r="15" fill="#8dbb3c" stroke="#7a5a34" stroke-width="2"/>
    <circle r="5" fill="#f6f5d5"/>
    for seed in 0..12 {
      <ellipse cy="-8.5" rx="0.8" ry="1.5" fill="#26200f" transform="rotate({seed * 30})"/>
    }
  </svg>
}
