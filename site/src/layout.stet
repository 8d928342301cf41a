// What the screens share.
import avatar { Avatar }
import icons { Icon }
import router
import widgets/dialog
import widgets/menus
import widgets/toasts
import ../../src/account
import ../../src/baskets
import ./sign_in { SignInAgain }

pub const app_name = "The Grafting Bench"

// Goes around every screen.
pub view Layout(children: view()) {
  <title>{app_name}</title>
  if Server.session_ended { <SignInAgain/> }

  // An invisible screen keeps its typing and its scroll position.
  <div class.signed-out={Server.session_ended}>
    children()
    <dialog.ConfirmDialog/>
    <toasts.ToastList/>
  </div>

  // The last title wins, and the screen's may be private.
  if Server.session_ended { <title>"Sign in again"</title> }
}

// Goes around the screens that a visitor can open.
pub view Porch(children: view()) in Layout {
  <main class="flow narrow">children()</main>
}

// Goes around the screens that need an account.
pub view Shell(children: view()) in Layout {
  live name = await Server.account.my_name()
  live is_grower = await Server.account.is_grower()
  live in_basket = await Server.baskets.size()

  // Shows what other people have reserved or marked off meanwhile.
  task live { await Server.follow_changes() }

  <div class="shell">
    <header>
      <a class="brand" href="/"><Icon name={icons.sprout}/>{app_name}</a>
      if @is_grower {
        <GrowerNav in_basket={@in_basket}/>
      } else {
        <GardenerNav in_basket={@in_basket}/>
      }
      <AccountMenu name={@name} is_grower={@is_grower}/>
    </header>
    <main class="flow">children()</main>
  </div>
}

view GardenerNav(in_basket: Int) {
  <nav>
    <NavLink href="/"><Icon name={icons.apple}/>"Shop"</NavLink>
    <BasketLink size={in_basket}/>
    <NavLink href="/trees"><Icon name={icons.tree_deciduous}/>"My trees"</NavLink>
  </nav>
}

view GrowerNav(in_basket: Int) {
  <nav>
    <NavLink href="/bench"><Icon name={icons.clipboard_check}/>"Bench"</NavLink>
    <NavLink href="/orders"><Icon name={icons.book_open}/>"Orders"</NavLink>
    <NavLink href="/stock"><Icon name={icons.warehouse}/>"Stock"</NavLink>
    <NavLink href="/pairs"><Icon name={icons.link}/>"Pairs"</NavLink>
    <NavLink href="/"><Icon name={icons.apple}/>"Shop"</NavLink>
    if in_basket > 0 { <BasketLink size={in_basket}/> }
  </nav>
}

view BasketLink(size: Int) {
  <NavLink href="/basket">
    <Icon name={icons.shopping_basket}/>
    if size > 0 { "Basket ({size})" } else { "Basket" }
  </NavLink>
}

view NavLink(href: Href, children: view()) {
  live section = "/{router.segments().first() else ""}"

  <a href={href} aria-current={if @section == "{href}" { "page" }}>
    children()
  </a>
}

view AccountMenu(name: Str, is_grower: Bool) {
  <div class="row">
    <menus.Menu class="ghost" aria-label="Account menu">
      view label() {
        <Avatar name={name}/> <span class="wide-only">{name}</span>
      }
      <menus.MenuLink href="/account">"Your account"</menus.MenuLink>
      if is_grower {
        <menus.MenuLink href="/trees">"My trees"</menus.MenuLink>
        <menus.MenuLink href="/people">"People"</menus.MenuLink>
      }
      // This waits for unfinished saves itself, and holds even if the tab is closed meanwhile.
      <menus.MenuItem on.click={Server.sign_out("/")}>"Sign out"</menus.MenuItem>
    </menus.Menu>
  </div>
}

// An input and its label. If what's typed is refused, Stet puts the reason after the label, inside
// the div.
pub view Field(label: Str, ...input) {<div><label>{label} <input .../></label></div>}
