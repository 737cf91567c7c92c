// What the screens share.
import avatar { Avatar }
import icons { Icon }
import router
import widgets/dialog
import widgets/menus
import widgets/toasts
import widgets/tooltips
import ../../src/account
import ./sign_in { SignInAgain }
import ./unsent_looks { UnsentLooks }

// Goes around every screen.
pub view Layout(children: view()) {
  <title>"When the Bridge Is Empty"</title>
  if Server.session_ended { <SignInAgain/> }

  // An invisible screen keeps its typing and its scroll position.
  <div class.signed-out={Server.session_ended}>
    <UnsentLooks/>
    children()
  </div>

  // The last title wins, and the screen's may be private.
  if Server.session_ended { <title>"Sign in again"</title> }
}

// Goes around the forms that a visitor can use.
pub view Plain(children: view()) in Layout { <main class="flow narrow">children()</main> }

// Goes around the screens that need an account.
pub view Shell(children: view()) in Layout {
  live name = await Server.account.my_name()
  live is_staff = await Server.account.is_staff()

  task live { await Server.follow_changes() }

  <div class="shell">
    <header>
      <a class="brand" href="/"><Icon name={icons.bird}/>"When the Bridge Is Empty"</a>
      <nav>
        <NavLink href="/" section="bridges"><Icon name={icons.map}/>"Bridges"</NavLink>
        <NavLink href="/report" section="report"><Icon name={icons.flashlight}/>"Report"</NavLink>
        <NavLink href="/sightings" section="sightings">
          <Icon name={icons.bird}/>"Sightings"
        </NavLink>
        <NavLink href="/visits" section="visits"><Icon name={icons.binoculars}/>"Visits"</NavLink>
        <NavLink href="/jobs" section="jobs"><Icon name={icons.paint_roller}/>"Jobs"</NavLink>
      </nav>
      <menus.Menu class="ghost icon" aria-label="Your account">
        view label() { <Avatar name={@name}/> }
        <menus.MenuLink href="/account">"Password"</menus.MenuLink>
        if @is_staff { <menus.MenuLink href="/people">"People"</menus.MenuLink> }
        <menus.MenuItem on.click={Server.sign_out("/")}>"Sign out"</menus.MenuItem>
      </menus.Menu>
    </header>
    <main class="flow">children()</main>
  </div>
  <dialog.ConfirmDialog/>
  <toasts.ToastList/>
  <tooltips.Tooltips/>
}

view NavLink(section: Str, children: view(), ...a) {
  live is_current = section == (router.segments().first() else "bridges")

  <a aria-current={if @is_current { "page" }} ...>
    children()
  </a>
}
