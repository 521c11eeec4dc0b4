// What the screens share.
import avatar { Avatar }
import form_state
import icons { Icon }
import router
import widgets/dialog
import widgets/toasts
import ../../src/account
import ../../src/look_lists
import ./sign_in { SignInAgain }
import ./unsaved_notices { UnsavedNotices }

// Goes around every screen.
pub view Layout(children: view()) {
  <title>"Steps at the Fence Line"</title>
  if Server.session_ended { <SignInAgain/> }

  // An invisible screen keeps its typing and its scroll position.
  <div class.signed-out={Server.session_ended}>children()</div>

  // The last title wins, and the screen's may be private.
  if Server.session_ended { <title>"Sign in again"</title> }
}

// Goes around the screens that a visitor can see.
pub view Doorway(children: view()) in Layout { <Horizon>children()</Horizon> }

pub view Horizon(children: view()) {
  <div class="horizon"><main class="flow narrow">children()</main></div>
}

// Goes around the screens that need an account.
pub view Shell(children: view()) in Layout {
  live name = await Server.account.my_name()
  live is_supervisor = await Server.account.is_supervisor()
  live errands = await Server.look_lists.mine()
  live to_do = @errands.count(errand => errand.found is none)
  live section = router.segments().first() else "storms"

  fn current(name: Str) -> Literal? {
    if @section == name { "page" } else { none }
  }

  task live { await Server.follow_changes() }

  <div class="shell">
    <header>
      <a class="brand" href="/"><Icon name={icons.fence}/>"Fence Line"</a>
      <nav>
        <a href="/" aria-current={current("storms")}><Icon name={icons.cloud_hail}/>"Storms"</a>
        if @is_supervisor {
          <a href="/pairs" aria-current={current("pairs")}><Icon name={icons.scale}/>"Pairs"</a>
        }
        <a href="/second-looks" aria-current={current("second-looks")}>
          <Icon name={icons.flag}/>
          "Second looks"
          if @to_do > 0 { <span class="badge warning to-do">"{@to_do}"</span> }
        </a>
        if @is_supervisor {
          <a href="/people" aria-current={current("people")}><Icon name={icons.users}/>"People"</a>
        }
      </nav>
      <div class="row">
        <a class="row account-link" href="/account" aria-label="Your account">
          <Avatar name={@name}/>
          <span class="wide-only">{@name}</span>
        </a>
        <button class="ghost small" on.click={Server.sign_out("/")}>"Sign out"</button>
      </div>
    </header>
    <main class="flow">
      <UnsavedNotices/>
      children()
    </main>
  </div>
  <dialog.ConfirmDialog/>
  <toasts.ToastList/>
}

// A dialog around the form that has this id. It's easily dismissed by a stray tap, so it asks
// before that loses an entry.
pub view FormDialog(label: Str, form_id: Str, on.close, children: view()) {
  <dialog.Dialog
    aria-label={label}
    on.close={
      may_close = not form_state.is_dirty(form_id)
        or await dialog.confirm(
          "Discard what you've entered?",
          accept: "Discard",
          decline: "Keep editing",
          is_destructive: true,
        )

      if may_close { await on.close() }
    }
  >
    children()
  </dialog.Dialog>
}

// An input and its label. If what's typed is refused, Stet puts the reason after the label, inside
// the div.
pub view Field(label: Str, ...input) {<div><label>{label} <input .../></label></div>}
