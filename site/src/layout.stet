// What the screens share.
import avatar { Avatar }
import icons { Icon }
import router
import widgets/dialog
import widgets/toasts
import widgets/tooltips
import ../../src/account
import ./sign_in { SignInAgain }
import ./taps { WaitingLaps }

// Goes around every screen.
pub view Layout(children: view()) {
  <title>"Pledges by the Lap"</title>
  if Server.session_ended { <SignInAgain/> }

  // An invisible screen keeps its typing and its scroll position.
  <div class.signed-out={Server.session_ended}>
    children()
    <WaitingLaps/>
    <dialog.ConfirmDialog/>
    <toasts.ToastList/>
    <tooltips.Tooltips/>
  </div>

  // The last title wins, and the screen's may be private.
  if Server.session_ended { <title>"Sign in again"</title> }
}

// Goes around the screens that need no account.
pub view Porch(children: view()) in Layout { <main class="flow narrow">children()</main> }

// Goes around the screens that need an account.
pub view Shell(children: view()) in Layout {
  live me = await Server.account.me()

  task live { await Server.follow_changes() }

  <div class="shell">
    <header>
      <a class="brand" href="/"><Icon name={icons.footprints}/>"Pledges by the Lap"</a>
      <nav>
        <a href="/" aria-current={current("")}><Icon name={icons.house}/>"Home"</a>
        if @me.role is not :family {
          <a href="/laps" aria-current={current("laps")}><Icon name={icons.flag}/>"Lap desk"</a>
        }
        if @me.role is :organizer {
          <a href="/all-walkers" aria-current={current("all-walkers")}>
            <Icon name={icons.footprints}/>"Walkers"
          </a>
          <a href="/sponsors" aria-current={current("sponsors")}>
            <Icon name={icons.hand_heart}/>"Sponsors"
          </a>
          <a href="/payments" aria-current={current("payments")}>
            <Icon name={icons.banknote}/>"Payments"
          </a>
          <a href="/people" aria-current={current("people")}><Icon name={icons.users}/>"People"</a>
        }
      </nav>
      <div class="row screen-only">
        <a href="/account" aria-label="Your account"><Avatar name={@me.name}/></a>
        <button class="ghost small" on.click={Server.sign_out("/")}>"Sign out"</button>
      </div>
    </header>
    <main class="flow">children()</main>
  </div>
}

fn current(section: Str) -> Literal? {
  if (router.segments().first() else "") == section { "page" } else { none }
}

// An input and its label. If what's typed is refused, Stet puts the reason after the label, inside
// the div.
pub view Field(label: Str, hint: Str = "", ...input) {
  <div>
    <label>{label} <input .../></label>
    if not hint.is_empty() { <small class="hint">{hint}</small> }
  </div>
}

// The buttons at the end of a dialog's form. `children` goes at the other side.
pub view FormButtons(submit: Str, on.cancel, children: view()) {
  <footer>
    <div style.flex="1">children()</div>
    <button type="button" on.click={on.cancel()}>"Cancel"</button>
    <button class="primary">{submit}</button>
  </footer>
}
