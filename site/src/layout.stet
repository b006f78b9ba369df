// What the screens share.
import avatar { Avatar }
import drafts
import icons { Icon }
import router
import widgets/dialog
import widgets/toasts
import widgets/tooltips
import ../../src/account
import ./sign_in { SignInAgain }

// Goes around every screen.
pub view Layout(children: view()) {
  <title>"All the Children or None"</title>
  if Server.session_ended { <SignInAgain/> }

  // An invisible screen keeps its typing and its scroll position.
  <div class.signed-out={Server.session_ended}>children()</div>

  // The last title wins, and the screen's may be private.
  if Server.session_ended { <title>"Sign in again"</title> }
}

// Goes around the screens that a visitor can see.
pub view Entrance(children: view()) in Layout { <Masthead>children()</Masthead> }

pub view Masthead(children: view()) {
  <main class="flow narrow entrance">
    <hgroup>
      <Icon name={icons.school}/>
      <p class="wordmark">"All the Children or None"</p>
      <p>"The admissions list that follows whole families."</p>
    </hgroup>
    children()
  </main>
}

// Goes around the screens that need an account.
pub view Shell(children: view()) in Layout {
  live me = await Server.account.me()

  task live { await Server.follow_changes() }

  <div class="shell">
    <header>
      <a class="brand" href="/"><Icon name={icons.school}/>"All the Children"</a>
      <nav>
        <NavLink section=""><Icon name={icons.list_ordered}/>"List"</NavLink>
        <NavLink section="offers"><Icon name={icons.mail}/>"Offers"</NavLink>
        <NavLink section="places"><Icon name={icons.armchair}/>"Places"</NavLink>
        <NavLink section="families"><Icon name={icons.users}/>"Families"</NavLink>
        <NavLink section="history"><Icon name={icons.scroll_text}/>"History"</NavLink>
        if @me.is_registrar {
          <NavLink section="people"><Icon name={icons.id_card}/>"People"</NavLink>
        }
      </nav>
      <div class="row">
        <a class="me" href="/account" aria-label="Your account">
          <Avatar name={@me.name}/>
          <span class="wide-only">{@me.name}<small>{@me.role.name}</small></span>
        </a>
        <button class="ghost small" on.click={Server.sign_out("/")}>"Sign out"</button>
      </div>
    </header>
    <main class="flow">children()<drafts.UnsavedDrafts/></main>
  </div>
  <dialog.ConfirmDialog/>
  <toasts.ToastList/>
  <tooltips.Tooltips/>
}

view NavLink(section: Str, children: view()) {
  live is_current = (router.segments().first() else "") == section

  <a
    href={if section.is_empty() { "/" } else { "/{section}" }}
    aria-current={if @is_current { "page" }}
  >
    children()
  </a>
}

// An input and its label. If what's typed is refused, Stet puts the reason after the label, inside
// the div.
pub view Field(label: Str, ...input) {<div><label>{label} <input .../></label></div>}
