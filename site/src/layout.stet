// What the screens share.
import avatar { Avatar }
import icons { Icon }
import router
import widgets/dialog
import widgets/toasts
import widgets/tooltips
import ./sign_in { SignInAgain }
import ../../src/account

// Goes around every screen.
pub view Layout(children: view()) {
  <title>"Build Slots"</title>
  if Server.session_ended { <SignInAgain/> }

  // An invisible screen keeps its typing and its scroll position.
  <div class.signed-out={Server.session_ended}>children()</div>

  // The last title wins, and the screen's may be private.
  if Server.session_ended { <title>"Sign in again"</title> }
}

// Goes around the small forms that a visitor can open.
pub view Narrow(children: view()) in Layout { <main class="flow narrow">children()</main> }

// Goes around the screens that need an account.
pub view Shell(children: view()) in Layout {
  live name = await Server.account.my_name()
  live is_planner = await Server.account.is_planner()
  live section = Text(router.segments().first() else "")

  // Positions fill up as other people order, so every screen follows their changes.
  task live { await Server.follow_changes() }

  <div class="shell">
    <header>
      <a class="brand" href="/"><Icon name={icons.refrigerator}/>"Build Slots"</a>
      <nav>
        <a href="/" aria-current={if @section is "" | "days" { "page" }}>
          <Icon name={icons.calendar_range}/>
          "Schedule"
        </a>
        <a href="/new-order" aria-current={if @section == "new-order" { "page" }}>
          <Icon name={icons.circle_plus}/>
          "New order"
        </a>
        <a href="/orders" aria-current={if @section == "orders" { "page" }}>
          <Icon name={icons.clipboard_list}/>
          "Orders"
        </a>
        if @is_planner {
          <a href="/line/features" aria-current={if @section == "line" { "page" }}>
            <Icon name={icons.sliders_horizontal}/>
            "Line setup"
          </a>
          <a href="/people" aria-current={if @section == "people" { "page" }}>
            <Icon name={icons.users}/>
            "People"
          </a>
        }
      </nav>
      <div class="row">
        <a class="account-link" href="/account" aria-label="Your account">
          <Avatar name={@name}/>
          <span class="wide-only">{@name}</span>
        </a>
        <button class="ghost small" on.click={Server.sign_out("/")}>"Sign out"</button>
      </div>
    </header>
    <main class="flow">children()</main>
  </div>
  <dialog.ConfirmDialog/>
  <toasts.ToastList/>
  <tooltips.Tooltips/>
}

// An input and its label. If what's typed is refused, Stet puts the reason after the label, inside
// the div.
pub view Field(label: Str, ...input) {<div><label>{label} <input .../></label></div>}
