// What the screens share.
import avatar { Avatar }
import icons { Icon }
import router
import widgets/dialog
import widgets/menus
import widgets/toasts
import widgets/tooltips
import ../../src/account
import ./discretion { DiscreetNotices, HidePayButton }
import ./sign_in { SignInAgain }

// Goes around every screen, including those for visitors.
pub view Layout(children: view()) {
  <title>"Pay Ranges Among Peers"</title>
  if Server.session_ended { <SignInAgain/> }

  // An invisible screen keeps its typing and its scroll position.
  <div class.signed-out={Server.session_ended}>children()</div>
  <dialog.ConfirmDialog/>
  <DiscreetNotices status/>
  <toasts.ToastList/>
  <tooltips.Tooltips/>

  // The last title wins, and the screen's may be private.
  if Server.session_ended { <title>"Sign in again"</title> }
}

// For the screens that need no account.
pub view VisitorLayout(children: view()) in Layout { <main class="flow narrow">children()</main> }

// For the screens that need one.
pub view Shell(children: view()) in Layout {
  live me = await Server.account.me()

  task live { await Server.follow_changes() }

  <div class="shell">
    <header>
      <a class="brand" href="/"><Icon name={icons.chart_no_axes_column_increasing}/>"Pay Ranges"</a>
      <nav>
        <SectionLink to="/" label="This round"><Icon name={icons.pen_line}/></SectionLink>
        <SectionLink to="/results" label="Results"><Icon name={icons.chart_column}/></SectionLink>
        <SectionLink to="/my-pay" label="My pay"><Icon name={icons.trending_up}/></SectionLink>
        if @me.is_organizer {
          <SectionLink to="/organize/rounds" label="Organize">
            <Icon name={icons.settings_2}/>
          </SectionLink>
        }
      </nav>
      <div class="row">
        <HidePayButton/>
        <menus.Menu class="ghost" aria-label="Account menu">
          view label() {
            <Avatar name={@me.name}/> <span class="wide-only">{@me.name}</span>
          }
          <menus.MenuLink href="/account">"Your account"</menus.MenuLink>
          <menus.MenuItem on.click={Server.sign_out("/")}>"Sign out"</menus.MenuItem>
        </menus.Menu>
      </div>
    </header>
    <main class="flow">children()</main>
  </div>
}

// A link is current on every screen whose path starts with the same segment.
view SectionLink(to: Href, label: Str, children: view()) {
  live section: Text = "{to}".split('/').list()[1]
  live is_current = (router.segments().first() else "") == @section

  <a href={to} aria-current={if @is_current { "page" }}>
    children() {label}
  </a>
}

// An input and its label. If what's typed is refused, Stet puts the reason after the label, inside
// the div.
pub view Field(label: Str, ...input) {<div><label>{label} <input .../></label></div>}
