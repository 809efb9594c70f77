// What the screens share.
import avatar { Avatar }
import icons { Icon }
import router
import widgets/dialog
import widgets/toasts
import widgets/tooltips
import ../../src/account
import ./sign_in { SignInAgain }

// Goes around every screen.
pub view Layout(children: view()) {
  <title>"Still Two Days Left"</title>
  if Server.session_ended { <SignInAgain/> }

  // An invisible screen keeps its typing and its scroll position.
  <div class.signed-out={Server.session_ended}>children()</div>

  // The last title wins, and the screen's may be private.
  if Server.session_ended { <title>"Sign in again"</title> }
}

// Goes around the screens that need an account.
pub view Shell(children: view()) in Layout {
  live name = await Server.account.my_name()
  live is_lead = await Server.account.is_lead()

  task live { await Server.follow_changes() }

  <div class="shell">
    <header>
      <a class="brand" href="/" aria-label="Still Two Days Left">
        <Icon name={icons.trending_up}/><span>"Still Two Days Left"</span>
      </a>
      <nav>
        <NavLink section=""><Icon name={icons.sunrise}/>"My stand-up"</NavLink>
        <NavLink section="team"><Icon name={icons.layout_grid}/>"Team"</NavLink>
        <NavLink section="closed"><Icon name={icons.archive}/>"Closed"</NavLink>
        <NavLink section="time-off"><Icon name={icons.calendar_off}/>"Time off"</NavLink>
        if @is_lead {
          <NavLink section="agenda"><Icon name={icons.list_checks}/>"Agenda"</NavLink>
          <NavLink section="people"><Icon name={icons.users}/>"People"</NavLink>
        }
      </nav>
      <div class="row">
        <a class="me" href="/account" aria-label="Your account">
          <Avatar name={@name}/>
          <span class="wide-only">{@name}</span>
        </a>
        <button class="ghost icon" aria-label="Sign out" on.click={Server.sign_out("/")}>
          <Icon name={icons.log_out}/>
        </button>
      </div>
    </header>
    <main class="flow">children()</main>
  </div>
  <dialog.ConfirmDialog/>
  <toasts.ToastList/>
  <tooltips.Tooltips/>
}

view NavLink(section: Str, children: view()) {
  is_current = (router.segments().first() else "") == section

  <a href="/{section}" aria-current={if is_current { "page" }}>
    children()
  </a>
}

// An input and its label. If what's typed is refused, Stet puts the reason after the label, inside
// the div.
pub view Field(label: Str, ...input) {<div><label>{label} <input .../></label></div>}
