// What the screens share.
import avatar { Avatar }
import drafts
import icons { Icon }
import router
import widgets/dialog
import widgets/menus
import widgets/toasts
import widgets/tooltips
import ../../src/account { Me }
import ../../src/roles { Role }
import ./sign_in { SignInAgain }

// Goes around every screen.
pub view Layout(children: view()) {
  <title>"Who Pays for Restaking"</title>
  if Server.session_ended { <SignInAgain/> }

  // An invisible screen keeps its typing and its scroll position.
  <div class.signed-out={Server.session_ended}>children()</div>
  <dialog.ConfirmDialog/>
  <toasts.ToastList/>
  <tooltips.Tooltips/>

  // The last title wins, and the screen's may be private.
  if Server.session_ended { <title>"Sign in again"</title> }
}

// Goes around the screens that need an account.
pub view Shell(children: view()) in Layout {
  live me = await Server.account.me()

  task live { await Server.follow_changes() }

  <div class="shell">
    <header class="dark">
      <Brand/>
      <nav>
        <a href="/" aria-current={current("requests")}><Icon name={icons.inbox}/>"Requests"</a>
        <a href="/charges" aria-current={current("charges")}>
          <Icon name={icons.receipt}/>"Charges"
        </a>
        <a href="/road" aria-current={current("road")}><Icon name={icons.route}/>"Road"</a>
        if @me.allowed.has(:see_every_firm) {
          <a href="/book" aria-current={current("book")}>
            <Icon name={icons.notebook_pen}/>"Field book"
          </a>
        }
        if @me.allowed.has(:manage) {
          <a href="/job" aria-current={current("job")}><Icon name={icons.settings}/>"Job"</a>
        }
      </nav>
      <AccountMenu me={@me}/>
    </header>
    <main class="flow">children() <drafts.UnsavedDrafts/></main>
  </div>
}

fn current(section: Str) -> Literal? {
  if (router.segments().first() else "requests") == section { "page" } else { none }
}

pub view Brand() {
  <a class="brand" href="/"><Icon name={icons.flag_triangle_right}/>"Who Pays for Restaking"</a>
}

view AccountMenu(me: Me) {
  <div class="row">
    <menus.Menu class="ghost" aria-label="Account">
      view label() {
        <Avatar name={me.name}/> <span class="wide-only who">
          {me.name} <small>{me.firm else role_label(me.role)}</small>
        </span>
      }
      <menus.MenuLink href="/account">"Your account"</menus.MenuLink>
      if me.allowed.has(:manage) { <menus.MenuLink href="/people">"People"</menus.MenuLink> }
      <menus.MenuItem on.click={Server.sign_out("/")}>"Sign out"</menus.MenuItem>
    </menus.Menu>
  </div>
}

// An input and its label. If what's typed is refused, Stet puts the reason after the label, inside
// the div.
pub view Field(label: Str, ...input) {<div><label>{label} <input .../></label></div>}

// A dialog that holds one short form.
pub view FormDialog(title: Str, on.close, children: view()) {
  <dialog.Dialog aria-label={title} on.close={on.close()}>
    <h2>{title}</h2> children()
  </dialog.Dialog>
}

pub view FormButtons(submit: Str = "Save", is_ready: Bool = true, on.cancel) {
  <footer>
    <button type="button" on.click={on.cancel()}>"Cancel"</button>
    <button class="primary" disabled={not is_ready}>{submit}</button>
  </footer>
}

pub table role_label(role: Role) -> Str {
  :foreman    => "Foreman"
  :crew_chief => "Crew chief"
  :manager    => "Project manager"
}
