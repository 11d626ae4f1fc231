// What the screens share.
import avatar { Avatar }
import icons { Icon }
import router
import widgets/dialog
import widgets/toasts
import ../../src/account
import ./sign_in { SignInAgain }

// Goes around every screen.
pub view Layout(children: view()) {
  <title>"The Only Bakery Sponsor"</title>
  if Server.session_ended { <SignInAgain/> }

  // An invisible screen keeps its typing and its scroll position.
  <div class.signed-out={Server.session_ended}>children()</div>

  // The last title wins, and the screen's may be private.
  if Server.session_ended { <title>"Sign in again"</title> }
}

// Goes around a short screen that needs no account.
pub view Narrow(children: view()) in Layout { <main class="flow narrow">children()</main> }

// Goes around the screens that need an account.
pub view Shell(children: view()) in Layout {
  live name = await Server.account.my_name()
  live is_fundraiser = await Server.account.is_fundraiser()

  task live { await Server.follow_changes() }

  <div class="shell">
    <header>
      <a class="brand" href="/"><Icon name={icons.croissant}/>"The Only Bakery Sponsor"</a>
      <nav>
        <NavLink section="events" href="/"><Icon name={icons.calendar_heart}/>"Events"</NavLink>
        if @is_fundraiser {
          <NavLink section="money" href="/money"><Icon name={icons.banknote}/>"Money"</NavLink>
          <NavLink section="report" href="/report">
            <Icon name={icons.scale}/>"Does it pay?"
          </NavLink>
          <NavLink section="businesses" href="/businesses">
            <Icon name={icons.store}/>"Businesses"
          </NavLink>
          <NavLink section="people" href="/people"><Icon name={icons.users}/>"People"</NavLink>
        } else {
          <NavLink section="offers" href="/offers">
            <Icon name={icons.hand_coins}/>"Your offers"
          </NavLink>
        }
      </nav>
      <div class="row">
        <a class="account-link" href="/account" aria-label="Your account"><Avatar name={@name}/></a>
        <button class="ghost small" on.click={Server.sign_out("/")}>"Sign out"</button>
      </div>
    </header>
    <main class="flow">children()</main>
  </div>
  <dialog.ConfirmDialog/>
  <toasts.ToastList/>
}

// `section` is how the addresses under this link begin.
view NavLink(section: Str, children: view(), ...a) {
  live current = router.segments().first() else "events"

  <a aria-current={if @current == section { "page" }} ...>
    children()
  </a>
}

// An input and its label. If what's typed is refused, Stet puts the reason after the label, inside
// the div.
pub view Field(label: Str, ...input) {<div><label>{label} <input .../></label></div>}
