// Dragging a bed with a mouse or a finger. A press only becomes a drag once it has moved a little,
// and until then it may still be a click.
import page
import ./aim { Held }
import ./art { PlantedBed }
import ./farm
import ./grid { Cell }
import ./hand
import ./outline { cell_size }

const pixels_before_dragging = 6.0

// A press that begins in the shed may still be a tap until it reaches the field. For that long,
// `if_tapped` is what the tap would leave in hand.
data Press { pointer: Int, x: F64, y: F64, bed: Held, if_tapped: Held? }

// Where the pointer is in the window, and how many pixels wide a cell of the field is.
data Carry { x: F64, y: F64, cell_width: F64 }

var press: Press? = none
var carry: Carry? = none
var was_dragged = false

// Whether the latest press on a bed or a patch was a touch.
pub var is_by_finger = false

pub live is_carrying = @carry is not none

// `bed` is what a drag from here would carry.
pub fn start(event: PointerEvent, bed: Held?, if_tapped: Held? = none) {
  if event.button != 0 or event.ctrl or @carry is not none { return }
  @was_dragged = false
  @is_by_finger = event.touch
  @press = bed.map(it => Press {
    pointer: event.id,
    x: event.client_x,
    y: event.client_y,
    bed: it,
    if_tapped,
  })
}

pub fn move(event: PointerEvent) {
  began = @press else return
  if event.id != began.pointer { return }
  if @carry is none {
    distance = (event.client_x - began.x).hypot(event.client_y - began.y)
    if distance < pixels_before_dragging { return }
    hand.hold(began.bed)
  }

  soil = page.rect("#soil") else return
  @carry = Carry { x: event.client_x, y: event.client_y, cell_width: soil.width / F64(farm.side) }
  hand.point_at(soil_under(event))
  if hand.pointed_at is not none { @press = Press { ..began, if_tapped: none } }
}

fn soil_under(event: PointerEvent) -> Cell? {
  soil = try page.rect("#soil")
  cell = Cell {
    column: count_cells((event.client_x - soil.x) / soil.width),
    row: count_cells((event.client_y - soil.y) / soil.height),
  }

  if cell.is_inside(farm.side) { cell } else { none }
}

// How many whole cells there are in this fraction of the field's width.
fn count_cells(fraction: F64) -> Int {
  (fraction * F64(farm.side)).floor().to_int_clamped(-1, farm.side)
}

// A bed that's dragged off the field goes back to the shed. One that never got there stays put.
pub fn finish(event: PointerEvent) {
  began = @press else return
  if event.id != began.pointer { return }
  @was_dragged = @carry is not none
  forget()
  if not @was_dragged { return }
  if began.if_tapped is some(tapped) {
    if is_on_own_button(event) and hand.held is not none {
      hand.hold(tapped)
    } else {
      hand.let_go()
    }
  } else if hand.pointed_at is not none {
    hand.plant_as_shown()
  } else {
    hand.return_to_shed()
  }

  if event.touch { hand.point_at(none) }
}

// The button that was pressed gets all of its pointer's events, wherever they happen.
fn is_on_own_button(event: PointerEvent) -> Bool {
  0.0 <= event.x <= event.width and 0.0 <= event.y <= event.height
}

// The browser has taken the pointer away, so the bed goes back where it came from.
pub fn cancel(event: PointerEvent) {
  if @press?.pointer != event.id { return }
  if @carry is not none { hand.let_go() }
  hand.point_at(none)
  forget()
}

pub fn forget() {
  @press = none
  @carry = none
}

// A browser sends a click at the end of a drag too. One from the keyboard has a count of 0.
pub fn is_real_click(event: PointerEvent) -> Bool { event.click_count == 0 or not @was_dragged }

// The bed that follows the pointer until it's over the field, where it snaps to the patches.
pub view CarriedBed() {
  at = @carry else return
  held = hand.held else return

  if hand.aimed is not none { return }

  bed = farm.field.beds[held.bed]

  <svg
    class="carried"
    viewBox="0 0 {cell_size} {cell_size}"
    aria-hidden="true"
    style.left="{at.x}px"
    style.top="{at.y}px"
    style.width="{at.cell_width}px"
  >
    <PlantedBed
      crop={bed.crop}
      cells={bed.shape.map(cell => cell.minus(held.grip).spun(held.turns))}
    />
  </svg>
}
