// What the screens share.
import avatar { Avatar }
import icons { Icon }
import router
import widgets/dialog
import widgets/toasts
import widgets/tooltips
import ../../src/account
import ./sign_in { SignInAgain }

// Goes around every screen, including the sign-in form.
pub view Layout(children: view()) {
  <title>"How Long We Were Dark"</title>
  if Server.session_ended { <SignInAgain/> }

  // An invisible screen keeps its typing and its scroll position.
  <div class.signed-out={Server.session_ended}>children()</div>

  // The last title wins, and the screen's may be private.
  if Server.session_ended { <title>"Sign in again"</title> }
}

// Goes around the screens that need an account.
pub view Shell(children: view()) in Layout {
  live name = await Server.account.my_name()
  live is_coordinator = await Server.account.is_coordinator()

  task live { await Server.follow_changes() }

  <div class="shell">
    <header class="dark">
      <a class="brand" href="/"><Icon name={icons.flame}/>"How Long We Were Dark"</a>
      <nav>
        <NavLink section="" href="/"><Icon name={icons.house}/>"My street"</NavLink>
        <NavLink section="storms" href="/storms">
          <Icon name={icons.cloud_lightning}/>"Storms"
        </NavLink>
        <NavLink section="reports" href="/reports"><Icon name={icons.list}/>"Reports"</NavLink>
        if @is_coordinator {
          <NavLink section="streets" href="/streets">
            <Icon name={icons.signpost}/>"Streets"
          </NavLink>
          <NavLink section="people" href="/people"><Icon name={icons.users}/>"People"</NavLink>
        }
      </nav>
      <div class="row">
        <a href="/account" aria-label="Your account" data-tip="Your account">
          <Avatar name={@name}/>
        </a>
        <button
          class="ghost icon"
          aria-label="Sign out"
          data-tip="Sign out"
          on.click={Server.sign_out("/")}
        >
          <Icon name={icons.log_out}/>
        </button>
      </div>
    </header>
    <main class="flow">children()</main>
  </div>
  <dialog.ConfirmDialog/>
  <toasts.ToastList/>
  <tooltips.Tooltips/>
}

// `section` is how the addresses that belong to this link begin.
view NavLink(section: Str, children: view(), ...a) {
  live is_current = (router.segments().first() else "") == section

  <a aria-current={if @is_current { "page" }} ...>
    children()
  </a>
}

// Goes around the screens that someone uses before they can sign in.
pub view Doorway(children: view()) in Layout { <main class="flow narrow">children()</main> }

// An input and its label. If what's typed is refused, Stet puts the reason after the label, inside
// the div.
pub view Field(label: Str, ...input) {<div><label>{label} <input .../></label></div>}
