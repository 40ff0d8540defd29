// What the screens share.
import avatar { Avatar }
import icons { Icon }
import router
import widgets/dialog
import widgets/toasts
import widgets/tooltips
import ../../src/account
import ../../src/sections
import ./sign_in { SignInAgain }

// Goes around every screen, including the sign-in form.
pub view Layout(children: view()) {
  <title>"Under the New Street"</title>
  if Server.session_ended { <SignInAgain/> }

  // An invisible screen keeps its typing and its scroll position.
  <div class.signed-out={Server.session_ended}>children()</div>

  // The last title wins, and the screen's may be private.
  if Server.session_ended { <title>"Sign in again"</title> }
}

// Goes around the screens that need an account.
pub view Shell(children: view()) in Layout {
  live me = await Server.account.me()
  live area = Text(router.segments().first() else "streets")

  task live { await Server.follow_changes() }

  <div class="shell">
    <header>
      <a class="brand" href="/"><Icon name={icons.shovel}/>"Under the New Street"</a>
      <nav>
        <a href="/" aria-current={if @area == "streets" { "page" }}>
          <Icon name={icons.signpost}/>"Streets"
        </a>
        <a href="/clashes" aria-current={if @area == "clashes" { "page" }}>
          <Icon name={icons.triangle_alert}/>
          <span>
            "Clashes " if @me.role is not :newcomer { <OpenCount/> }
          </span>
        </a>
        <a href="/schedule" aria-current={if @area == "schedule" { "page" }}>
          <Icon name={icons.calendar_days}/>"Schedule"
        </a>
        <a href="/standards" aria-current={if @area == "standards" { "page" }}>
          <Icon name={icons.ruler}/>"Standards"
        </a>
        if @me.is_chief {
          <a href="/people" aria-current={if @area == "people" { "page" }}>
            <Icon name={icons.users}/>"People"
          </a>
        }
      </nav>
      <div class="row">
        <a class="me" href="/account" aria-label="Your account">
          <Avatar name={@me.name}/>
          <span class="wide-only">
            {@me.name} if @me.name != @me.role.title { <small>{@me.role.title}</small> }
          </span>
        </a>
        <button
          class="ghost icon"
          aria-label="Sign out"
          data-tip="Sign out"
          on.click={Server.sign_out("/")}
        >
          <Icon name={icons.log_out}/>
        </button>
      </div>
    </header>
    children()
  </div>
  <dialog.ConfirmDialog/>
  <toasts.ToastList/>
  <tooltips.Tooltips/>
}

view OpenCount() {
  live open = Server.sections.my_open_count()

  if @open is some(count) and count > 0 { <span class="badge open-count">"{count}"</span> }
}

// Goes around the screens for someone who can't sign in yet.
pub view Doorstep(children: view()) in Layout { <main class="flow narrow">children()</main> }

// An input and its label. If what's typed is refused, Stet puts the reason after the label, inside
// the div.
pub view Field(label: Str, ...input) {<div><label>{label} <input .../></label></div>}

// An input for a number, with its unit after it.
pub view MeasureField(label: Str, unit: Str = "m", hint: Str = "", ...input) {
  <div>
    <label>
      {label}
      <span class="input">
        <input aria-label="{label} ({unit})" inputmode="decimal" required .../><span>{unit}</span>
      </span>
      if not hint.is_empty() { <small>{hint}</small> }
    </label>
  </div>
}
