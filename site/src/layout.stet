// What the screens share.
import avatar { Avatar }
import icons { Icon }
import router
import widgets/dialog
import widgets/toasts
import ../../src/account
import ../../src/proposal_lists
import ./sign_in { SignInAgain }

// What a screen says until the server has answered for what's now picked or typed.
pub const waiting = "Waiting for the list…"

// Goes around every screen.
pub view Layout(children: view()) {
  <title>"Treiglo"</title>
  if Server.session_ended { <SignInAgain/> }

  // An invisible screen keeps its typing and its scroll position.
  <div class.signed-out={Server.session_ended}>children()</div>

  // The last title wins, and the screen's may be private.
  if Server.session_ended { <title>"Sign in again"</title> }
}

// Goes around the screens that a visitor can open.
pub view Plain(children: view()) in Layout { <main class="flow narrow">children()</main> }

// Goes around the screens that need an account.
pub view Shell(children: view()) in Layout {
  live me = await Server.account.me()

  task live { await Server.follow_changes() }

  <div class="shell">
    <header>
      <a class="brand" href="/" lang="cy">"Treiglo"</a>
      <nav>
        <NavLink section="" icon={icons.pen_line}>"Write"</NavLink>
        <NavLink section="find" icon={icons.search}>"Find"</NavLink>
        <NavLink section="proofread" icon={icons.spell_check}>"Check"</NavLink>
        <NavLink section="names" icon={icons.map_pin}>"Names"</NavLink>
        <NavLink section="tables" icon={icons.table_2}>"Tables"</NavLink>
        if @me.may.has(:propose) { <ProposalsLink/> }
      </nav>
      <div class="row">
        if @me.may.has(:manage_people) {
          <a class="button ghost" href="/people" aria-label="People">
            <Icon name={icons.users}/>
            <span class="roomy-only">"People"</span>
          </a>
        }
        <a class="row account" href="/account" aria-label="Your account">
          <Avatar name={@me.name}/>
          <span class="roomy-only">{@me.name}</span>
        </a>
        <button class="ghost icon" aria-label="Sign out" on.click={Server.sign_out("/")}>
          <Icon name={icons.log_out}/>
        </button>
      </div>
    </header>
    <main class="flow">children()</main>
  </div>
  <dialog.ConfirmDialog/>
  <toasts.ToastList/>
}

view ProposalsLink() {
  live count = Server.proposal_lists.waiting_count()

  <NavLink section="proposals" icon={icons.inbox}>
    "Proposals"
    if @count is some(count) and count > 0 { <span class="badge warning">"{count}"</span> }
  </NavLink>
}

view NavLink(section: Str, icon: icons.Drawing, children: view()) {
  live is_current = (router.segments().first() else "") == section

  <a
    href={if section.is_empty() { "/" } else { "/{section}" }}
    aria-current={if @is_current { "page" }}
  >
    <Icon name={icon}/> children()
  </a>
}

// An input and its label. If what's typed is refused, Stet puts the reason after the label, inside
// the div.
pub view Field(label: Str, ...input) {<div><label>{label} <input .../></label></div>}

// A form of the name `of`, with the letters that have changed in red.
pub view Welsh(form: Str, of: Str) {
  live kept = Text(form.common_suffix(of))
  live changed = Text(form.trim_suffix(@kept))

  <span class="welsh" lang="cy">
    if not @changed.is_empty() { <mark>{@changed}</mark> }
    {@kept}
  </span>
}

pub fn copy_text(text: Text, confirmation: Text) {
  if await Clipboard.write(text) {
    toasts.show(confirmation, kind: :success)
  } else {
    toasts.show("Your browser wouldn't copy it. Select it and copy it by hand.", kind: :error)
  }
}
