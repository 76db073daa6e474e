// What the screens share.
import avatar { Avatar }
import icons { Icon }
import router
import widgets/dialog
import widgets/menus
import widgets/toasts
import ../../src/account { Me }
import ./sign_in { SignInAgain }

// Goes around every screen.
pub view Layout(children: view()) {
  // Shows what other people do meanwhile.
  task live { await Server.follow_changes() }

  <title>"Thermostat help"</title>
  if Server.session_ended { <SignInAgain/> }

  // An invisible screen keeps its typing and its scroll position.
  <div class.signed-out={Server.session_ended}>children()</div>
  <dialog.ConfirmDialog/>
  <toasts.ToastList/>

  // The last title wins, and the screen's may be private.
  if Server.session_ended { <title>"Sign in again"</title> }
}

// A single column with no navigation, for signing in and for errors.
pub view Narrow(children: view()) in Layout {
  <div class="shell">
    <header><Brand/><a class="button ghost end" href="/">"Help guides"</a></header>
    <main class="flow narrow">children()</main>
  </div>
}

pub view Shell(children: view()) in Layout {
  live me = await Server.account.me()

  <div class="shell">
    <header>
      <Brand/>
      if @me is some(me) {
        if me.permissions.has(:see_workshop) { <WorkshopLinks/> }
        <AccountMenu me={me}/>
      } else {
        <a class="button ghost end" href="/sign-in">"Staff sign-in"</a>
      }
    </header>
    children()
  </div>
}

view Brand() {
  <a class="brand" href="/"><Icon name={icons.thermometer}/>"Thermostat help"</a>
}

view WorkshopLinks() {
  live section = router.segments().first() else ""

  <nav aria-label="Workshop">
    <a href="/guides" aria-current={if @section == "guides" { "page" }}>
      <Icon name={icons.git_fork}/>"Guides"
    </a>
    <a href="/faults" aria-current={if @section == "faults" or @section == "new-fault" { "page" }}>
      <Icon name={icons.zap}/>"Faults"
    </a>
    <a href="/symptoms" aria-current={if @section == "symptoms" { "page" }}>
      <Icon name={icons.eye}/>"Symptoms"
    </a>
    <a href="/remedies" aria-current={if @section == "remedies" { "page" }}>
      <Icon name={icons.wrench}/>"Remedies"
    </a>
    <a href="/" aria-current={if @section == "" or @section == "help" { "page" }}>
      <Icon name={icons.life_buoy}/>"Help site"
    </a>
  </nav>
}

view AccountMenu(me: Me) {
  <div class="row end">
    <menus.Menu class="ghost" aria-label="Account of {me.name}">
      view label() {
        <Avatar name={me.name}/>
        <span class="wide-only">{me.name} <span class="muted">" · {me.role.name}"</span></span>
      }
      <menus.MenuLink href="/account">"Your account"</menus.MenuLink>
      if me.permissions.has(:administer) {
        <menus.MenuLink href="/people">"People"</menus.MenuLink>
        <menus.MenuLink href="/contact">"Support contact"</menus.MenuLink>
      }
      <menus.MenuItem on.click={Server.sign_out("/")}>"Sign out"</menus.MenuItem>
    </menus.Menu>
  </div>
}

pub view BackLink(children: view(), ...a) {
  <a class="back" ...><Icon name={icons.arrow_left}/>children()</a>
}

// An input and its label. If what's typed is refused, Stet puts the reason after the label, inside
// the div.
pub view Field(label: Str, ...input) {<div><label>{label} <input .../></label></div>}

pub view LongField(label: Str, ...textarea) {
  <div><label>{label} <textarea ...></textarea></label></div>
}

pub view Checkbox(label: Str, hint: Str, ...input) {
  <div><label><input type="checkbox" .../>{label}</label><small class="muted">{hint}</small></div>
}

// The end of a form.
pub view SaveOrCancel(save: Str = "Save", on.cancel) {
  <footer>
    <button type="button" on.click={on.cancel()}>"Cancel"</button>
    <button class="primary">{save}</button>
  </footer>
}

pub view IconButton(icon: icons.Drawing, label: Str, ...button) {
  <button type="button" class="ghost icon" aria-label={label} ...><Icon name={icon}/></button>
}
