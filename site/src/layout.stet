// What the screens share.
import avatar { Avatar }
import drafts
import icons { Icon }
import router
import widgets/dialog
import widgets/menus
import widgets/toasts
import widgets/tooltips
import ../../src/account
import ./sign_in { SignInAgain }
import ./welcome { Berry }

// Goes around every screen, including the sign-in form.
pub view Layout(children: view()) {
  <title>"Strawberry Peak"</title>
  if Server.session_ended { <SignInAgain/> }

  // An invisible screen keeps its typing and its scroll position.
  <div class.signed-out={Server.session_ended}>children()</div>

  // The last title wins, and the screen's may be private.
  if Server.session_ended { <title>"Sign in again"</title> }
}

// Goes around the forms that someone uses before they've signed in.
pub view NarrowLayout(children: view()) in Layout { <main class="flow narrow">children()</main> }

// Goes around the screens that need an account.
pub view Shell(children: view()) in Layout {
  live name = await Server.account.my_name()
  live is_planner = await Server.account.is_planner()

  // The plan changes whenever anyone's blocks do.
  task live { await Server.follow_changes() }

  <div class="shell">
    <header>
      <a class="brand" href="/"><Berry/>"Strawberry Peak"</a>
      <nav>
        <a href="/" aria-current={current_if("")}>
          <Icon name={icons.chart_column_stacked}/>"Plan"
        </a>
        if @is_planner {
          <a href="/proposal" aria-current={current_if("proposal")}>
            <Icon name={icons.handshake}/>
            "Proposal"
          </a>
        }
        <a href="/blocks" aria-current={current_if("blocks")}>
          <Icon name={icons.sprout}/>
          "Blocks"
        </a>
        <a href="/capacity" aria-current={current_if("capacity")}>
          <Icon name={icons.tractor}/>
          "Capacity"
        </a>
        <a href="/varieties" aria-current={current_if("varieties")}>
          <Icon name={icons.leaf}/>
          "Varieties"
        </a>
        if @is_planner {
          <a href="/people" aria-current={current_if("people")}>
            <Icon name={icons.users}/>
            "People"
          </a>
        }
      </nav>
      <div class="row"><AccountMenu name={@name}/></div>
    </header>
    <main class="flow"><drafts.UnsavedDrafts/> children()</main>
  </div>
  <dialog.ConfirmDialog/>
  <toasts.ToastList/>
  <tooltips.Tooltips/>
}

fn current_if(section: Str) -> Literal? {
  if (router.segments().first() else "") == section { "page" } else { none }
}

view AccountMenu(name: Str) {
  <menus.Menu class="ghost" aria-label="Account menu">
    view label() {
      <Avatar name={name}/>
      <span class="wide-only">{name}</span>
    }
    <menus.MenuLink href="/account">"Your account"</menus.MenuLink>
    <menus.MenuItem on.click={Server.sign_out("/")}>"Sign out"</menus.MenuItem>
  </menus.Menu>
}

// An input and its label. If what's typed is refused, Stet puts the reason after the label, inside
// the div.
pub view Field(label: Str, ...input) {<div><label>{label} <input .../></label></div>}
