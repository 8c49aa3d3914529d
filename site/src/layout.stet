// The frames that go around the screens.
import avatar { Avatar }
import icons { Icon }
import router
import widgets/dialog
import widgets/toasts
import widgets/tooltips
import ../../src/account
import ./sign_in { SignInAgain }

pub view Layout(children: view()) {
  <title>"Counting While Open"</title>
  if Server.session_ended { <SignInAgain/> }

  // An invisible screen keeps its typing and its scroll position.
  <div class.signed-out={Server.session_ended}>children()</div>

  // The last title wins, and the screen's may be private.
  if Server.session_ended { <title>"Sign in again"</title> }
}

// Goes around the screens that a visitor can see.
pub view Doorway(children: view()) in Layout { <Branded>children()</Branded> }

pub view Branded(children: view()) {
  <main class="flow narrow doorway">
    <hgroup>
      <p class="doorway-brand"><Icon name={icons.clipboard_clock}/>"Counting While Open"</p>
      <p>"Count the stock without shutting the shop."</p>
    </hgroup>
    children()
  </main>
}

// Goes around the screens that need an account.
pub view Shell(children: view()) in Layout {
  live name = await Server.account.my_name()
  live is_supervisor = await Server.account.is_supervisor()

  task live { await Server.follow_changes() }

  <div class="shell">
    <header>
      <a class="brand" href="/"><Icon name={icons.clipboard_clock}/>"Counting While Open"</a>
      <nav>
        <NavLink to="/"><Icon name={icons.clipboard_list}/>"Count"</NavLink>
        <NavLink to="/movements"><Icon name={icons.arrow_left_right}/>"In and out"</NavLink>
        <NavLink to="/results"><Icon name={icons.list_checks}/>"Results"</NavLink>
        <NavLink to="/counts"><Icon name={icons.archive}/>"All counts"</NavLink>
        if @is_supervisor {
          <NavLink to="/people"><Icon name={icons.users}/>"People"</NavLink>
        }
      </nav>
      <div class="row">
        <a href="/account" class="account" aria-label="Your account">
          <Avatar name={@name}/><span class="wide-only">{@name}</span>
        </a>
        <button class="ghost icon" aria-label="Sign out" on.click={Server.sign_out("/")}>
          <Icon name={icons.log_out}/>
        </button>
      </div>
    </header>
    <main class="flow">children()</main>
  </div>
  <dialog.ConfirmDialog/>
  <toasts.ToastList/>
  <tooltips.Tooltips/>
}

view NavLink(to: Href, children: view()) {
  live here: Text = "/{router.segments().join("/")}"

  <a href={to} aria-current={if @here == to { "page" }}>
    children()
  </a>
}

// An input and its label. If what's typed is refused, Stet puts the reason after the label, inside
// the div.
pub view Field(label: Str, ...input) {<div><label>{label} <input .../></label></div>}
