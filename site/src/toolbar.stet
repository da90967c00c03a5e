// The buttons that act on the whole plan.
import icons { Icon }
import ./farm
import ./hand
import ./hints { hint_for }
import ./remarks
import ./seasons
import ./wording { hint_in_words }

pub fn give_hint() {
  if not farm.catch_up() { return }
  hint = hint_for(farm.plan, farm.field) else {
    hand.let_go()
    remarks.say("This plan is healthy. Play the seasons!")
    return
  }

  explanation = hint_in_words(hint, seasons.year, farm.plan, farm.field)
  farm.record_hint()
  farm.change_plan(hint.applied_to(farm.game))
  remarks.say(explanation)
}

pub view Toolbar() {
  <div class="toolbar">
    <button class="ghost small" disabled={not farm.can_undo} on.click={farm.undo_change()}>
      <Icon name={icons.undo_2}/>"Undo"
    </button>
    <button class="ghost small" disabled={not farm.can_redo} on.click={farm.redo_change()}>
      <Icon name={icons.redo_2}/>"Redo"
    </button>
    <button class="ghost small" disabled={farm.plan == farm.field.start} on.click={farm.clear()}>
      <Icon name={icons.eraser}/>"Clear"
    </button>
    <button class="ghost small" on.click={give_hint()}><Icon name={icons.lightbulb}/>"Hint"</button>
  </div>
}
