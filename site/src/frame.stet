// What the screens share.
import avatar { Avatar }
import icons { Icon }
import router
import widgets/dialog
import widgets/toasts
import widgets/tooltips
import ../../src/account
import ../../src/fabrics
import ./sign_in { SignInAgain }
import ./swatches { FabricPatterns }
import ./undo { UndoOffers }

// Goes around every screen, including those for people who aren't signed in.
pub view Frame(children: view()) {
  <title>"Group Quilt"</title>
  if Server.session_ended { <SignInAgain/> }

  // An invisible screen keeps its typing and its scroll position.
  <div class.signed-out={Server.session_ended}>children()</div>
  <UndoOffers/>

  // The last title wins, and the screen's may be private.
  if Server.session_ended { <title>"Sign in again"</title> }
}

// Goes around the screens that are for the circle's members.
pub view Shell(children: view()) in Frame {
  live me = await Server.account.as_member()
  live stash = await Server.fabrics.list()

  // Shows what the rest of the circle does, as they do it.
  task live { await Server.follow_changes() }

  <div class="shell">
    <header>
      <a class="brand" href="/"><img src="/icon.svg" alt=""/>"Group Quilt"</a>
      <nav>
        <NavLink section="quilts" to="/" label="Quilts"><Icon name={icons.grid_3x3}/></NavLink>
        <NavLink section="blocks" to="/blocks" label="Blocks"><Icon name={icons.shapes}/></NavLink>
        <NavLink section="fabrics" to="/fabrics" label="Fabrics">
          <Icon name={icons.swatch_book}/>
        </NavLink>
        if @me.is_coordinator {
          <NavLink section="people" to="/people" label="People"><Icon name={icons.users}/></NavLink>
        }
      </nav>
      <div class="row">
        <a class="account" href="/account" aria-label="Your account">
          <Avatar name={@me.name}/>
          <span class="wide-only">{@me.name}</span>
        </a>
        // This waits for unfinished saves itself, and holds even if the tab is closed meanwhile.
        <button class="ghost small" on.click={Server.sign_out("/")}>"Sign out"</button>
      </div>
    </header>
    children()
  </div>
  <FabricPatterns stash={@stash}/>
  <dialog.ConfirmDialog/>
  <toasts.ToastList/>
  <tooltips.Tooltips/>
}

view NavLink(section: Str, to: Href, label: Str, children: view()) {
  live is_current = (router.segments().first() else "quilts") == section

  <a href={to} aria-current={if @is_current { "page" }}>
    children() {label}
  </a>
}

// An input and its label. If what's typed is refused, Stet puts the reason after the label, inside
// the div.
pub view Field(label: Str, ...input) {<div><label>{label} <input .../></label></div>}
