// The bed that follows the pointer until it's over the field, where it snaps to the patches.
import ./art { PlantedBed }
import ./farm
import ./hand
import ./outline { cell_size }
import ./pointing

pub view CarriedBed() {
  at = pointing.carry else return
  held = hand.held else return

  if pointing.aimed is not none { return }

  bed = farm.field.beds[held.bed]

  <svg
    class="carried"
    viewBox="0 0 {cell_size} {cell_size}"
    aria-hidden="true"
    style.left="{at.x}px"
    style.top="{at.y}px"
    style.width="{at.cell_width}px"
  >
    <PlantedBed
      crop={bed.crop}
      cells={bed.shape.map(cell => cell.minus(held.grip).spun(held.turns))}
    />
  </svg>
}
