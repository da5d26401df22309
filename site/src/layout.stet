// The frames that go around the screens.
import avatar { Avatar }
import drafts
import icons { Icon }
import router
import widgets/dialog
import widgets/toasts
import widgets/tooltips
import ../../src/account
import ./sign_in { SignInAgain }

// Goes around every screen.
pub view Layout(children: view()) {
  <title>"Puzzles for the Papers"</title>
  if Server.session_ended { <SignInAgain/> }

  // An invisible screen keeps its typing and its scroll position.
  <div class.signed-out={Server.session_ended}>children()</div>

  // The last title wins, and the screen's may be private.
  if Server.session_ended { <title>"Sign in again"</title> }
}

// A narrow column under the masthead, for signing in and for errors. It isn't a layout, since the
// error page is drawn wherever a query was refused.
pub view Doorstep(children: view()) {
  <div class="stack doorstep">
    <div class="masthead">
      <Logo/>
      <strong>"Puzzles for the Papers"</strong>
      <small>"The order desk · Tokyo"</small>
    </div>
    children()
  </div>
}

// Goes around the screens that need an account.
pub view Shell(children: view()) in Layout {
  live profile = await Server.account.profile()

  task live { await Server.follow_changes() }

  <div class="shell side">
    <header>
      <a class="brand" href="/"><Logo/>"Puzzles for the Papers"</a>
      <nav>
        if @profile.is_editor {
          <NavLink section=""><Icon name={icons.inbox}/>"Desk"</NavLink>
        } else {
          <NavLink section=""><Icon name={icons.calendar_days}/>"Schedule"</NavLink>
        }
        <NavLink section="runs"><Icon name={icons.list_ordered}/>"Runs"</NavLink>
        if @profile.paper is some(paper) {
          <a href="/order/{paper.id}" aria-current={if is_in("order") { "page" }}>
            <Icon name={icons.calendar_plus}/>"Order"
          </a>
        }
        if @profile.is_editor {
          <NavLink section="catalog"><Icon name={icons.puzzle}/>"Catalog"</NavLink>
          <NavLink section="stock"><Icon name={icons.layers}/>"Stock"</NavLink>
          <NavLink section="papers"><Icon name={icons.newspaper}/>"Papers"</NavLink>
          <NavLink section="people"><Icon name={icons.users}/>"People"</NavLink>
        }
      </nav>
      <div class="row">
        <a class="row account-link" href="/account" aria-label="Your account">
          <Avatar name={@profile.name}/>
          <span class="wide-only">{@profile.name}</span>
        </a>
        <button
          class="ghost icon end"
          aria-label="Sign out"
          title="Sign out"
          on.click={Server.sign_out("/")}
        >
          <Icon name={icons.log_out}/>
        </button>
      </div>
    </header>
    <main class="flow"><drafts.UnsavedDrafts/>children()</main>
  </div>
  <dialog.ConfirmDialog/>
  <toasts.ToastList/>
  <tooltips.Tooltips/>
}

view NavLink(section: Str, children: view()) {
  <a
    href={if section.is_empty() { "/" } else { "/{section}" }}
    aria-current={if is_in(section) { "page" }}
  >
    children()
  </a>
}

fn is_in(section: Str) -> Bool { (router.segments().first() else "") == section }

// The corner of a crossword.
view Logo() {
  <svg class="logo" viewBox="0 0 26 26" aria-hidden="true">
    <path
      d="M1 1h24v24H1zM9 1v24M17 1v24M1 9h24M1 17h24"
      fill="none"
      stroke="currentColor"
      stroke-width="1.5"
    />
    <path d="M17 1h8v8h-8zM1 17h8v8H1z" fill="currentColor"/>
    <circle cx="13" cy="13" r="2.6" fill="#d93a2b"/>
  </svg>
}
