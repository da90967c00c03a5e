// The buttons that act on the whole plan.
import icons { Icon }
import ./beds { middle_of }
import ./farm
import ./hand
import ./hints { Hint, hint_for }
import ./plan { Planting }
import ./seasons

pub fn give_hint() {
  if not farm.catch_up() { return }
  hint = hint_for(farm.plan, farm.field) else {
    hand.let_go()
    hand.say("This plan is healthy. Play the seasons!")
    return
  }

  farm.record_hint()
  farm.change_plan(hint.applied_to(farm.game))
  hand.say(explanation(hint))
}

fn explanation(hint: Hint) -> Text {
  match hint {
    :plant(planting) => "You're on the right track. The farmer adds {bed_name(planting)}."
    :lift(planting) => "The farmer takes up {bed_name(planting)}, which led to a dead end."
  }
}

fn bed_name(planting: Planting) -> Text {
  "the {planting.crop.name} at {middle_of(planting.soil_in(seasons.year, farm.side)).name()}"
}

pub view Toolbar() {
  <div class="toolbar">
    <button class="ghost small" disabled={not farm.can_undo} on.click={farm.undo_change()}>
      <Icon name={icons.undo_2}/>"Undo"
    </button>
    <button class="ghost small" disabled={not farm.can_redo} on.click={farm.redo_change()}>
      <Icon name={icons.redo_2}/>"Redo"
    </button>
    <button class="ghost small" disabled={farm.plan == farm.field.start} on.click={farm.clear()}>
      <Icon name={icons.eraser}/>"Clear"
    </button>
    <button class="ghost small" on.click={give_hint()}><Icon name={icons.lightbulb}/>"Hint"</button>
  </div>
}
