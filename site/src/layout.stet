// What the screens share.
import avatar { Avatar }
import icons { Icon }
import router
import widgets/dialog { ConfirmDialog }
import widgets/toasts { ToastList }
import ../../src/account
import ./sign_in { SignInAgain }

// Goes around every screen.
pub view Layout(children: view()) {
  <title>"The Missing Footprint"</title>
  if Server.session_ended { <SignInAgain/> }

  // An invisible screen keeps its typing and its scroll position.
  <div class.signed-out={Server.session_ended}>children()</div>

  // The last title wins, and the screen's may be private.
  if Server.session_ended { <title>"Sign in again"</title> }
}

// Goes around the screens that need no account.
pub view VisitorLayout(children: view()) in Layout { <main class="flow narrow">children()</main> }

// Goes around the screens that need an account.
pub view Shell(children: view()) in Layout {
  live me = await Server.account.me()
  live section = router.segments().first() else "trackways"

  // Shows what the others report and decide, as they do it.
  task live { await Server.follow_changes() }

  <div class="shell">
    <header>
      <a class="brand" href="/"><Icon name={icons.footprints}/>"The Missing Footprint"</a>
      <nav>
        <a href="/" aria-current={if @section == "trackways" { "page" }}>
          <Icon name={icons.route}/>"Trackways"
        </a>
        if @me.is_scientist {
          <a href="/people" aria-current={if @section == "people" { "page" }}>
            <Icon name={icons.users}/>"People"
          </a>
        }
        <a href="/account" aria-current={if @section == "account" { "page" }}>
          <Icon name={icons.circle_user}/>"Account"
        </a>
      </nav>
      <div class="row">
        <span class="row wide-only">
          <Avatar name={@me.name}/>
          {@me.name}
        </span>
        // This waits for unfinished saves itself, and holds even if the tab is closed meanwhile.
        <button class="ghost small" on.click={Server.sign_out("/")}>"Sign out"</button>
      </div>
    </header>
    <main class="flow">children()</main>
  </div>
  <ConfirmDialog/>
  <ToastList/>
}

// An input and its label. If what's typed is refused, Stet puts the reason after the label, inside
// the div.
pub view Field(label: Str, hint: Str = "", ...input) {
  <div>
    <label>{label} <input .../></label>
    if not hint.is_empty() { <small class="muted">{hint}</small> }
  </div>
}

// `children` is a picture to go before the title.
pub view DialogHeader(title: Str, subtitle: Str, children: view(), on.close) {
  <header class="row dialog-header">
    children()
    <hgroup><h2>{title}</h2><p>{subtitle}</p></hgroup>
    <button type="button" class="icon ghost end" aria-label="Close" on.click={on.close()}>
      <Icon name={icons.x}/>
    </button>
  </header>
}
