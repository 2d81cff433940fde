// What the screens share.
import avatar { Avatar }
import icons { Icon }
import router
import widgets/dialog
import widgets/menus
import widgets/toasts
import widgets/tooltips
import ../../src/account
import ../../src/desk
import ./sign_in { SignInAgain }

// Goes around every screen.
pub view Layout(children: view()) {
  <title>"Room in the Dictionary"</title>
  if Server.session_ended { <SignInAgain/> }

  // An invisible screen keeps its typing and its scroll position.
  <div class.signed-out={Server.session_ended}>children()</div>

  // The last title wins, and the screen's may be private.
  if Server.session_ended { <title>"Sign in again"</title> }
}

// Goes around the screens that need an account.
pub view Shell(children: view()) in Layout {
  live name = await Server.account.my_name()
  live is_chief = await Server.account.is_chief()
  live waiting = await Server.desk.waiting_count()

  task live { await Server.follow_changes() }

  <div class="shell">
    <header>
      <a class="brand" href="/"><Icon name={icons.book_open_text}/>"Room in the Dictionary"</a>
      <Navigation waiting={@waiting} is_chief={@is_chief}/>
      <div class="row"><AccountMenu name={@name}/></div>
    </header>
    <main class="flow">children()</main>
  </div>
  <dialog.ConfirmDialog/>
  <toasts.ToastList/>
  <tooltips.Tooltips/>
}

view Navigation(waiting: Int, is_chief: Bool) {
  live section = Text(router.segments().first() else "")

  <nav>
    <a href="/" aria-current={if @section == "" { "page" }}>
      <Icon name={icons.lamp_desk}/>
      "Desk"
      if waiting > 0 { <span class="badge primary">"{waiting}"</span> }
    </a>
    <a href="/volumes" aria-current={if @section is "volumes" | "plans" | "stretches" { "page" }}>
      <Icon name={icons.library}/>"Volumes"
    </a>
    if is_chief {
      <a href="/people" aria-current={if @section == "people" { "page" }}>
        <Icon name={icons.users}/>"People"
      </a>
    }
  </nav>
}

view AccountMenu(name: Str) {
  <menus.Menu class="ghost" aria-label="Account menu">
    view label() {
      <Avatar name={name}/> <span class="wide-only">{name}</span>
    }
    <menus.MenuLink href="/account">"Your account"</menus.MenuLink>
    <menus.MenuItem on.click={Server.sign_out("/")}>"Sign out"</menus.MenuItem>
  </menus.Menu>
}

// An input and its label. If what's typed is refused, Stet puts the reason after the label, inside
// the div.
pub view Field(label: Str, ...input) {<div><label>{label} <input .../></label></div>}

// A dialog for one form, which ends with FormButtons.
pub view FormDialog(title: Str, on.close, children: view()) {
  <dialog.AlertDialog class="form-dialog" aria-label={title} on.close={on.close()}>
    <h2>{title}</h2>
    children()
  </dialog.AlertDialog>
}

pub view FormButtons(label: Str, on.cancel) {
  <footer>
    <button type="button" on.click={on.cancel()}>"Cancel"</button>
    <button class="primary">{label}</button>
  </footer>
}

// One figure in a `<dl class="stats">`.
pub view Stat(label: Str, figure: Str, note: Str, is_bad: Bool = false, caveat: Text? = none) {
  <div>
    <dt>{label}</dt>
    <dd class.danger={is_bad}>{figure}</dd>
    <dd>{note}</dd>
    if caveat is some(text) { <dd class="caveat">{text}</dd> }
  </div>
}
