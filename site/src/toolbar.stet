// The buttons that act on the whole plan.
import icons { Icon }
import ./farm

pub view Toolbar() {
  <div class="toolbar">
    <button class="ghost small" disabled={not farm.can_undo} on.click={farm.undo_change()}>
      <Icon name={icons.undo_2}/>"Undo"
    </button>
    <button class="ghost small" disabled={not farm.can_redo} on.click={farm.redo_change()}>
      <Icon name={icons.redo_2}/>"Redo"
    </button>
    <button class="ghost small" disabled={farm.plan == farm.field.start} on.click={farm.clear()}>
      <Icon name={icons.eraser}/>"Clear"
    </button>
  </div>
}
