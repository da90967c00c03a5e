// Dragging a bed with a mouse or a finger. A press only becomes a drag once it has moved a little,
// and until then it may still be a click.
import page
import ./aim { Held }
import ./art { PlantedBed }
import ./farm
import ./grid { Cell }
import ./hand
import ./outline { cell_size }

const pixels_before_dragging = 6.0

// A press in the shed may turn out to be a tap, and then it leaves `tapped` in hand.
pub type Origin = field | shed(tapped: Held)

// Where a pointer went down in the window, and the bed that a drag from there would carry.
data Press { pointer: Int, x: F64, y: F64, bed: Held, origin: Origin }

// Where the pointer is in the window, and how many pixels wide a cell of the field is.
data Carry { pointer: Int, x: F64, y: F64, cell_width: F64 }

// The stages of one press, in order. It can skip any of them.
type Gesture =
  | idle
  // It has barely moved, so the browser's click will follow.
  | pressing(Press)
  // It has moved from the shed, but has never reached the field.
  | slipping(carry: Carry, tapped: Held)
  | dragging(Carry)
  // It has let go of its bed. The browser sends a click then too, which means nothing.
  | dropped

table Gesture.pointer(self) -> Int? {
  :pressing(press)                        => press.pointer
  :slipping(carry, _) or :dragging(carry) => carry.pointer
  :idle or :dropped                       => none
}

var gesture = Gesture.idle

// Whether the latest press on a bed or a patch was a touch.
pub var is_by_finger = false

live carry: Carry? = match @gesture {
  :slipping(carry, _) | :dragging(carry) => carry
  :idle | :pressing(_) | :dropped => none
}

pub live is_carrying = @carry is not none

// `grabbed` is what a drag from here would carry.
pub fn start(event: PointerEvent, grabbed: Held?, origin: Origin) {
  if event.button != 0 or event.ctrl or @is_carrying { return }
  @is_by_finger = event.touch
  @gesture = if grabbed is some(bed) {
    :pressing(Press { pointer: event.id, x: event.client_x, y: event.client_y, bed, origin })
  } else {
    :idle
  }
}

pub fn move(event: PointerEvent) {
  if @gesture.pointer() != event.id { return }
  if @gesture is :pressing(press) {
    distance = (event.client_x - press.x).hypot(event.client_y - press.y)
    if distance < pixels_before_dragging { return }
    hand.hold(press.bed)
  }

  soil = page.rect("#soil") else return
  hand.point_at(patch_under(event, soil))
  cell_width = soil.width / F64(farm.side)
  moved = Carry { pointer: event.id, x: event.client_x, y: event.client_y, cell_width }
  @gesture = match @gesture {
    :pressing(Press { origin: :shed(tapped), .. }) | :slipping(_, tapped)
      if hand.pointed_at is none => :slipping(moved, tapped)
    else => :dragging(moved)
  }
}

fn patch_under(event: PointerEvent, soil: page.Rect) -> Cell? {
  cell = Cell {
    column: count_cells((event.client_x - soil.x) / soil.width),
    row: count_cells((event.client_y - soil.y) / soil.height),
  }

  if cell.is_inside(farm.side) { cell } else { none }
}

// How many whole cells there are in this fraction of the field's width.
fn count_cells(fraction: F64) -> Int {
  (fraction * F64(farm.side)).floor().to_int_clamped(-1, farm.side)
}

pub fn finish(event: PointerEvent) {
  if @gesture.pointer() != event.id { return }
  ended = copy @gesture
  @gesture = if @is_carrying { :dropped } else { :idle }
  match ended {
    :slipping(_, tapped) => end_slip(event, tapped)
    :dragging(_) => end_drag()
    else => return
  }

  if event.touch { hand.point_at(none) }
}

// A slip changes no plan. It's a tap if it ends on its own bed, unless Escape has emptied the hand.
fn end_slip(event: PointerEvent, tapped: Held) {
  // The button that was pressed gets all of its pointer's events, wherever they happen.
  is_on_own_bed = 0.0 <= event.x <= event.width and 0.0 <= event.y <= event.height
  if is_on_own_bed and hand.held is not none { hand.hold(tapped) } else { hand.let_go() }
}

// A bed that's dragged off the field goes back to the shed.
fn end_drag() {
  if hand.pointed_at is none { hand.return_to_shed() } else { hand.plant_as_shown() }
}

// The browser has taken the pointer away, so the bed goes back where it came from.
pub fn cancel(event: PointerEvent) {
  if @gesture.pointer() != event.id { return }
  if @is_carrying { hand.let_go() }
  hand.point_at(none)
  forget()
}

// A drop's click is still to come, even if the drop brought in another tab's plan.
pub fn forget() {
  if @gesture is not :dropped { @gesture = :idle }
}

// A browser sends a click at the end of a drag too. One from the keyboard has a count of 0.
pub fn is_real_click(event: PointerEvent) -> Bool {
  event.click_count == 0 or @gesture is not :dropped
}

// The bed that follows the pointer until it's over the field, where it snaps to the patches.
pub view CarriedBed() {
  at = @carry else return
  held = hand.held else return

  if hand.aimed is not none { return }

  bed = farm.field.beds[held.bed]

  <svg
    class="carried"
    viewBox="0 0 {cell_size} {cell_size}"
    aria-hidden="true"
    style.left="{at.x}px"
    style.top="{at.y}px"
    style.width="{at.cell_width}px"
  >
    <PlantedBed
      crop={bed.crop}
      cells={bed.shape.map(cell => cell.minus(held.grip).spun(held.turns))}
    />
  </svg>
}
