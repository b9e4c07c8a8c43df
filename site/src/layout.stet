// The frames that go around the screens.
import avatar { Avatar }
import icons { Icon }
import router
import extra/data_table
import widgets/dialog
import widgets/toasts
import widgets/tooltips
import ../../src/account
import ./sign_in { SignInAgain }

// Goes around every screen.
view Layout(children: view()) {
  <title>"Good Neighbors on the Lander"</title>
  if Server.session_ended { <SignInAgain/> }

  // An invisible screen keeps its typing and its scroll position.
  <div class.signed-out={Server.session_ended}>children()</div>

  // The last title wins, and the screen's may be private.
  if Server.session_ended { <title>"Sign in again"</title> }
}

// Goes around the screens that need no account.
pub view Doorway(children: view()) in Layout { <main class="flow narrow doorway">children()</main> }

// Goes around the screens that need one.
pub view Shell(children: view()) in Layout {
  live name = await Server.account.my_name()
  live is_staff = await Server.account.is_staff()

  task live { await Server.follow_changes() }

  <div class="shell">
    <header>
      <a class="brand" href="/"><Icon name={icons.moon_star}/>"Good Neighbors"</a>
      <nav>
        <a href="/" aria-current={current("")}><Icon name={icons.rocket}/>"Lander"</a>
        <a href="/instruments" aria-current={current("instruments")}>
          <Icon name={icons.satellite_dish}/>"Instruments"
        </a>
        <a href="/pairs" aria-current={current("pairs")}><Icon name={icons.grid_3x3}/>"Pairs"</a>
        if @is_staff {
          <a href="/planner" aria-current={current("planner")}>
            <Icon name={icons.layers}/>"Planner"
          </a>
          <a href="/people" aria-current={current("people")}><Icon name={icons.users}/>"People"</a>
        }
      </nav>
      <div class="row">
        <a class="row account-link" href="/account" aria-label="Your account">
          <Avatar name={@name}/>
          <span class="wide-only">{@name}</span>
        </a>
        <button
          class="ghost icon"
          aria-label="Sign out"
          data-tip="Sign out"
          on.click={Server.sign_out("/")}
        >
          <Icon name={icons.log_out}/>
        </button>
      </div>
    </header>
    <main class="flow">children()</main>
  </div>
  <dialog.ConfirmDialog/>
  <toasts.ToastList/>
  <tooltips.Tooltips/>
}

fn current(section: Str) -> Literal? {
  if (router.segments().first() else "") == section { "page" } else { none }
}

// An input and its label. If what's typed is refused, Stet puts the reason after the label, inside
// the div.
pub view Field(label: Str, ...input) {<div><label>{label} <input .../></label></div>}

pub view AmountField(label: Str, unit: Str, ...input) {
  <div>
    <label>
      {label}
      <span class="input">
        <input aria-label={label} inputmode="decimal" autocomplete="off" required .../>
        <span class="muted">{unit}</span>
      </span>
    </label>
  </div>
}

pub view Missing(message: Str) {
  <div class="empty">
    <p>{message}</p>
    <a href="/">"Back to the lander"</a>
  </div>
}

// The query for a table that's short enough to need no pages.
pub const all_rows: data_table.Query = data_table.Query { page_size: 10_000 }
