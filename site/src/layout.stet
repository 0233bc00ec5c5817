// What the screens share.
import avatar { Avatar }
import drafts
import icons { Icon }
import router
import widgets/dialog
import widgets/menus
import widgets/toasts
import ../../src/account
import ../../src/namesakes
import ./owners
import ./sign_in { SignInAgain }

// Goes around every screen.
pub view Layout(children: view()) {
  <title>"Hatching for the Neighbors"</title>
  if Server.session_ended { <SignInAgain/> }

  // An invisible screen keeps its typing and its scroll position.
  <div class.signed-out={Server.session_ended}>children()</div>

  // The last title wins, and the screen's may be private.
  if Server.session_ended { <title>"Sign in again"</title> }
}

// Goes around the screens that need no account.
pub view VisitorLayout(children: view()) in Layout {
  <main class="flow narrow">children()</main>
}

// Goes around the screens of someone who is signed in.
pub view Shell(children: view()) in Layout {
  live name = await Server.account.my_name()
  live is_keeper = await Server.account.is_keeper()
  live addresses = await Server.namesakes.addresses()

  task live { await Server.follow_changes() }

  task share_addresses {
    restart on @addresses

    owners.set_addresses(@addresses)
  }

  <div class="shell">
    <header>
      <a class="brand" href="/"><Icon name={icons.egg}/>"Hatching"</a>
      <nav>
        <NavLink section=""><Icon name={icons.house}/>"Home"</NavLink>
        if @is_keeper {
          <NavLink section="clutches"><Icon name={icons.egg}/>"Clutches"</NavLink>
          <NavLink section="incubators"><Icon name={icons.thermometer}/>"Incubators"</NavLink>
        }
        <NavLink section="bills"><Icon name={icons.receipt}/>"Bills"</NavLink>
        if @is_keeper {
          <NavLink section="people"><Icon name={icons.users}/>"People"</NavLink>
        } else {
          <NavLink section="prices"><Icon name={icons.tag}/>"Prices"</NavLink>
        }
      </nav>
      <AccountMenu name={@name}/>
    </header>
    <main class="flow">
      children()
      <drafts.UnsavedDrafts/>
    </main>
  </div>
  <dialog.ConfirmDialog/>
  <toasts.ToastList/>
}

// For a keeper's form whose queries a neighbor may run too. The server refuses what it would send.
pub view KeeperOnly(children: view()) in Shell {
  live is_keeper = await Server.account.is_keeper()

  if @is_keeper { children() } else { <p class="empty">"Only the keeper can do that."</p> }
}

view NavLink(section: Str, children: view()) {
  live is_current = (router.segments().first() else "") == section

  <a
    href={if section.is_empty() { "/" } else { "/{section}" }}
    aria-current={if @is_current { "page" }}
  >
    children()
  </a>
}

view AccountMenu(name: Str) {
  <div class="row">
    <menus.Menu class="ghost" aria-label="Account menu">
      view label() {
        <Avatar name={name}/>
        <span class="wide-only account-name">{name}</span>
      }
      <menus.MenuLink href="/account">"Your account"</menus.MenuLink>
      <menus.MenuItem on.click={Server.sign_out("/")}>"Sign out"</menus.MenuItem>
    </menus.Menu>
  </div>
}
