// Which patch the player is pointing at, by mouse, finger or focus, and what their clicks and drags
// ask the hand to do. The views only pass their events on to this file.
import page
import ./aim { Held }
import ./farm
import ./grid { Cell }
import ./hand

const pixels_before_dragging = 6.0

// A press in the shed may turn out to be a tap, and then it leaves `tapped` in hand.
type Origin = field | shed(tapped: Held)

// Where a pointer went down in the window, and the bed that a drag from there would carry.
data Press { pointer: Int, x: F64, y: F64, bed: Held, origin: Origin }

// Where the pointer is in the window, and how many pixels wide a cell of the field is.
pub data Carry { pointer: Int, x: F64, y: F64, cell_width: F64 }

// The stages that a press can go through, in order.
type Gesture =
  | idle
  // It has barely moved, so the browser's click will follow.
  | pressing(Press)
  // It has moved from the shed, but has never reached the field.
  | slipping(carry: Carry, tapped: Held)
  | dragging(Carry)
  // It has let go of its bed. The browser sends a click then too, which means nothing.
  | dropped

table Gesture.pointer(self) -> Int? {
  :pressing(began)                        => began.pointer
  :slipping(carry, _) or :dragging(carry) => carry.pointer
  :idle or :dropped                       => none
}

pub var pointed_at: Cell? = none

var gesture = Gesture.idle

// Whether the latest press on a bed or a patch was a touch.
pub var is_by_finger = false

// The one patch that Tab stops at. The arrow keys move it.
var cursor = Cell { column: 0, row: 0 }

pub live tab_stop = if @cursor.is_inside(farm.side) { @cursor } else { Cell { column: 0, row: 0 } }

pub live carry: Carry? = match @gesture {
  :slipping(carry, _) | :dragging(carry) => carry
  :idle | :pressing(_) | :dropped => none
}

live is_carrying = @carry is not none

// Where the bed in hand is shown, and the beds that it would send to the shed.
pub live aimed = if @pointed_at is some(soil) { hand.landing_on(soil) } else { none }
pub live leaving = if @aimed is some(landing) { hand.in_way_of(landing) } else { [] }

// A bed that's being dragged stays with its pointer, whatever the focus or another finger does.
pub fn point_at(soil: Cell?) {
  if not @is_carrying { @pointed_at = soil }
}

// Plants the bed in hand where it's shown, if it is.
pub fn plant_as_shown() { hand.plant_on(@pointed_at else return) }

pub fn start_over() {
  @pointed_at = none

  // A drop's click is still to come, even if that drop brought in another tab's plan.
  if @gesture is not :dropped { @gesture = :idle }
}

// The focus

// Someone who takes a bed by the keyboard is brought to the field, to put it down. If the mouse is
// resting there, they start from its patch, since that's where the bed is shown.
pub fn focus_field() {
  soil = @pointed_at else @tab_stop
  Window.focus("patch-{soil.name()}")
  point_at(soil)
}

pub fn follow_focus(soil: Cell) {
  @cursor = soil
  point_at(soil)
}

pub fn lose_focus(soil: Cell) {
  if @pointed_at == soil { point_at(none) }
}

table step_for(key: Str) -> Cell? {
  "ArrowLeft"  => Cell { column: -1, row: 0 }
  "ArrowRight" => Cell { column: 1, row: 0 }
  "ArrowUp"    => Cell { column: 0, row: -1 }
  "ArrowDown"  => Cell { column: 0, row: 1 }
  else         => none
}

pub fn move_focus(event: KeyEvent, from: Cell) {
  if event.alt or event.meta { return }
  next = from.plus(step_for(event.key) else return)
  event.prevent_default()
  if next.is_inside(farm.side) { Window.focus("patch-{next.name()}") }
}

// Clicks

// Enter and Space click a button too, with a count of 0.
fn is_by_keyboard(click: PointerEvent) -> Bool { click.click_count == 0 }

fn ends_a_drag(click: PointerEvent) -> Bool { @gesture is :dropped and not is_by_keyboard(click) }

pub fn click_patch(event: PointerEvent, soil: Cell) {
  if ends_a_drag(event) { return }

  // A bed that a key picks up is shown where it was, wherever the mouse has been.
  if is_by_keyboard(event) { point_at(soil) }
  if hand.held is not none {
    plant_by_click(soil)
  } else if hand.chosen == soil {
    hand.pick_up(soil)
  } else {
    hand.choose(soil)
  }
}

// This goes by the clicked patch, since a finger has stopped pointing by the time of its click.
fn plant_by_click(soil: Cell) {
  // If the move meets another tab's plan, the page starts over, but the mouse stays where it is.
  resting_at = copy @pointed_at
  hand.plant_on(soil)
  @pointed_at = resting_at
}

pub fn click_shed_bed(event: PointerEvent, bed: Int) {
  if ends_a_drag(event) { return }
  hand.hold(hand.after_click(bed))
  if is_by_keyboard(event) { focus_field() }
}

// The history's "Pick up its bed". A key shows the bed where it was, even if a drag is still under
// way, since that drag has no bed of its own by now.
pub fn click_pick_up(event: PointerEvent, soil: Cell) {
  hand.pick_up(soil)
  if is_by_keyboard(event) {
    @pointed_at = soil
    focus_field()
  }
}

pub fn right_click(event: PointerEvent) {
  if hand.held is none { return }
  event.prevent_default()

  // A finger that rests during a drag asks for the menu too.
  if not event.touch { hand.turn_bed() }
}

// Drags

pub fn press_patch(event: PointerEvent, soil: Cell) { press(event, hand.grabbed_at(soil), :field) }

pub fn press_shed_bed(event: PointerEvent, bed: Int) {
  press(event, hand.from_shed(bed), :shed(hand.after_click(bed)))
}

// `grabbed` is what a drag from here would carry.
fn press(event: PointerEvent, grabbed: Held?, origin: Origin) {
  if event.button != 0 or event.ctrl or @is_carrying { return }
  @is_by_finger = event.touch
  @gesture = if grabbed is some(bed) {
    :pressing(Press { pointer: event.id, x: event.client_x, y: event.client_y, bed, origin })
  } else {
    :idle
  }
}

pub fn move(event: PointerEvent) {
  if @gesture.pointer() != event.id { return }
  if @gesture is :pressing(began) {
    distance = (event.client_x - began.x).hypot(event.client_y - began.y)
    if distance < pixels_before_dragging { return }
    hand.hold(began.bed)
  }

  soil = page.rect("#soil") else return
  @pointed_at = patch_under(event, soil)
  cell_width = soil.width / F64(farm.side)
  moved = Carry { pointer: event.id, x: event.client_x, y: event.client_y, cell_width }
  @gesture = match @gesture {
    :pressing(Press { origin: :shed(tapped), .. }) | :slipping(_, tapped) if @pointed_at is none =>
      :slipping(moved, tapped)
    else => :dragging(moved)
  }
}

fn patch_under(event: PointerEvent, soil: page.Rect) -> Cell? {
  cell = Cell {
    column: count_cells((event.client_x - soil.x) / soil.width),
    row: count_cells((event.client_y - soil.y) / soil.height),
  }

  if cell.is_inside(farm.side) { cell } else { none }
}

// How many whole cells there are in this fraction of the field's width.
fn count_cells(fraction: F64) -> Int {
  (fraction * F64(farm.side)).floor().to_int_clamped(-1, farm.side)
}

pub fn release(event: PointerEvent) {
  if @gesture.pointer() != event.id { return }
  ended = copy @gesture
  @gesture = if @is_carrying { :dropped } else { :idle }
  match ended {
    :slipping(_, tapped) => end_slip(event, tapped)
    :dragging(_) => end_drag()
    else => return
  }

  if event.touch { @pointed_at = none }
}

// A slip changes no plan. It's a tap if it ends on its own bed, unless Escape has emptied the hand.
fn end_slip(event: PointerEvent, tapped: Held) {
  // The button that was pressed gets all of its pointer's events, wherever they happen.
  is_on_own_bed = 0.0 <= event.x <= event.width and 0.0 <= event.y <= event.height
  if is_on_own_bed and hand.held is not none { hand.hold(tapped) } else { hand.let_go() }
}

// A bed that's dragged off the field goes back to the shed.
fn end_drag() {
  if @pointed_at is none { hand.return_to_shed() } else { plant_as_shown() }
}

// The browser has taken the pointer away, so the bed goes back where it came from.
pub fn cancel(event: PointerEvent) {
  if @gesture.pointer() != event.id { return }
  if @is_carrying { hand.let_go() }
  @pointed_at = none
  @gesture = :idle
}
