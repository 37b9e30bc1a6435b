import icons { Icon }
import ../state

pub view Toolbar() {
  <div class="row">
    <button class="ghost" disabled={not state.can_undo} on.click={state.undo_step()}>
      <Icon name={icons.undo_2}/>"Undo"
    </button>
    <button class="ghost" on.click={state.swap_cars()}>
      <Icon name={icons.arrow_left_right}/>"Swap cars"
    </button>
    <button class="ghost" disabled={state.is_example} on.click={state.start_over()}>
      <Icon name={icons.rotate_ccw}/>"Reset"
    </button>
  </div>
}
