// The frame that goes around the screens.
import avatar { Avatar }
import drafts
import icons { Icon }
import router
import widgets/dialog
import widgets/toasts
import widgets/tooltips
import ../../src/account
import ../../src/requests
import ./reasons/listed_reasons { ListedReasons }
import ./reasons/reason_sweeper { ReasonSweeper }
import ./sign_in { SignInAgain }

// Goes around every screen, including those for visitors.
pub view Layout(children: view()) {
  <title>"Homework Pileup"</title>
  if Server.session_ended { <SignInAgain/> }

  // An invisible screen keeps its typing and its scroll position.
  <div class.signed-out={Server.session_ended}>children()</div>
  <dialog.ConfirmDialog/>
  <toasts.ToastList/>
  <tooltips.Tooltips/>

  // The last title wins, and the screen's may be private.
  if Server.session_ended { <title>"Sign in again"</title> }
}

// Goes around the screens that need an account.
pub view Shell(children: view()) in Layout {
  live me = await Server.account.me()
  live counts = await Server.requests.counts()

  task live { await Server.follow_changes() }

  <div class="shell">
    <header>
      <a class="brand" href="/"><Icon name={icons.moon_star}/>"Homework Pileup"</a>
      <nav>
        <NavLink section=""><Icon name={icons.calendar_days}/>"Calendar"</NavLink>
        <NavLink section="assignments" count={@counts.declined + @counts.unapprovable}>
          <Icon name={icons.notebook_pen}/>"Assignments"
        </NavLink>
        if @me.is_coordinator {
          <NavLink section="approvals" count={@counts.to_answer}>
            <Icon name={icons.stamp}/>"Approvals"
          </NavLink>
          <NavLink section="setup"><Icon name={icons.sliders_horizontal}/>"Setup"</NavLink>
          <NavLink section="people"><Icon name={icons.users}/>"People"</NavLink>
        }
      </nav>
      <div class="row">
        <a class="account-link" href="/account" aria-label="Your account">
          <Avatar name={@me.name}/>
          <span class="wide-only">{@me.name}</span>
        </a>
        <button class="ghost small" on.click={Server.sign_out("/")}>"Sign out"</button>
      </div>
    </header>
    <main class="flow">
      <drafts.UnsavedDrafts/>
      <ListedReasons has_form={false}/>
      <ReasonSweeper/>
      children()
    </main>
  </div>
}

// `count` is how many things there need attention.
view NavLink(section: Str, count: Int = 0, children: view()) {
  live is_current = (router.segments().first() else "") == section
  live address: Href = if section.is_empty() { "/" } else { "/{section}" }

  <a href={@address} aria-current={if @is_current { "page" }}>
    children()
    if count > 0 { <span class="badge danger">"{count}"</span> }
  </a>
}

// Goes around a visitor's short forms.
pub view Lobby(children: view()) in Layout { <main class="flow narrow">children()</main> }

// An input and its label. If what's typed is refused, Stet puts the reason after the label, inside
// the div.
pub view Field(label: Str, ...input) {<div><label>{label} <input .../></label></div>}
