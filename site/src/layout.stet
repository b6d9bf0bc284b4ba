// What the screens share.
import avatar { Avatar }
import icons { Icon }
import locale
import router
import widgets/dialog
import widgets/menus
import widgets/toasts
import widgets/tooltips
import ../../src/account
import ./sign_in { SignInAgain }

// Goes around every screen, including the sign-in form.
pub view Layout(children: view()) {
  <title>"Noise Diary"</title>
  if Server.session_ended { <SignInAgain/> }

  // An invisible screen keeps its typing and its scroll position.
  <div class.signed-out={Server.session_ended}>children()</div>
  <dialog.ConfirmDialog/>
  <toasts.ToastList/>
  <tooltips.Tooltips/>

  // The last title wins, and the screen's may be private.
  if Server.session_ended { <title>"Sign in again"</title> }
}

// Goes around the screens that are just one small form.
pub view Narrow(children: view()) in Layout { <main class="flow narrow">children()</main> }

// Goes around the screens that need an account.
pub view Shell(children: view()) in Layout {
  live me = await Server.account.me()

  task live { await Server.follow_changes() }

  <div class="shell">
    <header>
      <a class="brand" href="/"><Icon name={icons.moon_star}/>"Noise Diary"</a>
      if @me.is_coordinator or @me.household is not none {
        <nav>
          <NavLink to="/"><Icon name={icons.chart_no_axes_gantt}/>"Nights"</NavLink>
          <NavLink to="/diary"><Icon name={icons.notebook_pen}/>"Diary"</NavLink>
          <NavLink to="/summary"><Icon name={icons.file_text}/>"Summary"</NavLink>
          <NavLink to="/reports"><Icon name={icons.archive}/>"Reports"</NavLink>
          <NavLink to="/street"><Icon name={icons.volume_off}/>"Quiet hours"</NavLink>
          if @me.is_coordinator {
            <NavLink to="/people"><Icon name={icons.users}/>"People"</NavLink>
          }
        </nav>
      }
      <div class="row"><AccountMenu name={@me.name}/></div>
    </header>
    <main class="flow">
      if @me.first_night_to_come is some(first) {
        <p class="alert screen-only">
          "Your first night in this household is {locale.date(first)}. You can log and start a timer from noon that day."
        </p>
      }
      children()
    </main>
  </div>
}

view NavLink(to: Href, children: view()) {
  live section = Text("/{router.segments().first() else ""}")
  live is_current = @section == "{to}" or (@section == "/nights" and "{to}" == "/")

  <a href={to} aria-current={if @is_current { "page" }}>
    children()
  </a>
}

view AccountMenu(name: Str) {
  <menus.Menu aria-label="Account" class="ghost icon">
    view label() { <Avatar name={name}/> }
    <menus.MenuLink href="/account">"Your account"</menus.MenuLink>
    <menus.MenuItem on.click={Server.sign_out("/")}>"Sign out"</menus.MenuItem>
  </menus.Menu>
}

// An input and its label. If what's typed is refused, Stet puts the reason after the label, inside
// the div.
pub view Field(label: Str, ...input) {<div><label>{label} <input .../></label></div>}
