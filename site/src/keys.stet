// The keyboard shortcuts. One list gives both what the keys do and what the help says.
import page
import widgets/shortcuts { Command }
import ./farm
import ./grid { year_after }
import ./hand
import ./pointing
import ./reaping
import ./seasons

pub type Shortcut = next_bed | turn_bed | to_shed | let_go | next_year | play | undo | redo

pub const commands: List<Command<Shortcut>> = [
  Command { id: :next_bed, label: "Take the next bed", keys: "n" },
  Command { id: :turn_bed, label: "Turn the bed", keys: "r" },
  Command { id: :to_shed, label: "Send the bed to the shed", keys: "backspace" },
  Command { id: :let_go, label: "Put the bed back where it was", keys: "escape" },
  Command { id: :next_year, label: "Look at the next year", keys: "y" },
  Command { id: :play, label: "Play the four seasons", keys: "p" },
  Command { id: :undo, label: "Undo", keys: "mod+z" },
  Command { id: :redo, label: "Redo", keys: "mod+shift+z" },
]

var listener = shortcuts.Listener()

pub fn press(event: KeyEvent) {
  if is_for_planting(event) {
    event.prevent_default()
    if pointing.aimed is not none { pointing.focus_field() }
    pointing.plant_as_shown()
    return
  }

  shortcut = @listener.press(event, commands) else return
  match shortcut {
    :next_bed => take_next_bed()
    :turn_bed => {
      reach_for_bed()
      hand.turn_bed()
    }
    :to_shed => {
      reach_for_bed()
      hand.return_to_shed()
    }
    :let_go => hand.let_go()
    :next_year => reaping.look_at(year_after(seasons.year))
    :play => reaping.play()
    :undo => farm.undo_change()
    :redo => farm.redo_change()
  }
}

// The mouse moves a bed without the focus, so a patch that has the focus mustn't be pressed. Nor
// must the bed's own button in the shed, which keeps the focus after a click. Other buttons are.
fn is_for_planting(event: KeyEvent) -> Bool {
  if hand.held is none or event.key is not ("Enter" | " ") { return false }
  if page.exists(".patch:focus") { return true }
  event.key == "Enter"
    and pointing.aimed is not none
    and not page.exists("button:focus:not(.place[aria-pressed=true])")
}

// With an empty hand, a key acts on the bed that's being pointed at.
fn reach_for_bed() {
  if hand.held is none and pointing.pointed_at is some(soil) {
    hand.pick_up(soil)
    pointing.focus_field()
  }
}

fn take_next_bed() {
  waiting = farm.loose_beds.filter(bed => not farm.plan.has_bed(bed))
  current = hand.held?.bed else -1
  bed = waiting.first_where(it => it > current) else (waiting.first() else return)
  hand.hold(hand.from_shed(bed))
  pointing.focus_field()
}
