import browser
import icons { Icon }
import widgets/dialog
import widgets/toasts
import ../link
import ../state

action copy_link() {
  skip if running

  address = "{window.origin}{window.location.pathname}#{link.write(state.pair)}"
  if await Clipboard.write(address) {
    toasts.show("Copied a link with all of these numbers.", kind: :success)
  } else {
    toasts.show("This browser wouldn’t copy the link.", kind: :error)
  }
}

action reset() {
  skip if running

  if await may_replace("Replace these numbers with the example?") { state.start_over() }
}

action keep_link() {
  skip if running

  if state.has_numbers_to_lose() {
    if not await may_replace("Replace your saved numbers with this link's?") { return }
  }

  state.keep_shared()
}

fn may_replace(question: Str) -> Bool {
  await dialog.confirm(question, accept: "Replace", decline: "Cancel", is_destructive: true)
}

pub view Toolbar() {
  <div class="row">
    <button class="ghost" disabled={not state.can_undo} on.click={state.undo_step()}>
      <Icon name={icons.undo_2}/>"Undo"
    </button>
    <button class="ghost" on.click={state.swap_cars()}>
      <Icon name={icons.arrow_left_right}/>"Swap cars"
    </button>
    <button class="ghost" disabled={state.is_example} on.click={reset()}>
      <Icon name={icons.rotate_ccw}/>"Reset"
    </button>
    <button class="primary" on.click={copy_link()}><Icon name={icons.link}/>"Copy link"</button>
  </div>
}

pub view LinkNotice() {
  if state.is_shared {
    <div class="card row notice" role="status">
      <p>"This comparison came from a link. Try anything: nothing is saved unless you keep it."</p>
      <button on.click={keep_link()}>"Keep it as mine"</button>
      <button on.click={state.close_shared()}>"Go to my own"</button>
    </div>
  } else if state.is_link_broken {
    <div class="card row notice" role="alert">
      <p>"That link is incomplete or damaged, so these aren’t its numbers."</p>
      <button on.click={state.close_shared()}>"OK"</button>
    </div>
  }
}
