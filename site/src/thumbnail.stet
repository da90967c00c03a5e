// A small picture of how a plan lies in one year, with a dot on each of the `wet` patches.
import ./art { BedShape }
import ./grid { Cell, Year }
import ./outline { cell_size, to_middle_of }
import ./plan { Plan }

pub view Thumbnail(plan: Plan, year: Year, wet: [Cell] = []) {
  live width = plan.side * cell_size

  <svg class="thumbnail" viewBox="0 0 {@width} {@width}" aria-hidden="true">
    for line in 1..plan.side {
      <path class="furrow" d="M{line * cell_size} 0V{@width}M0 {line * cell_size}H{@width}"/>
    }
    for planting in plan.plantings key planting.bed {
      <g class="crop-{planting.crop.name}"><BedShape cells={planting.soil_in(year, plan.side)}/></g>
    }
    for cell in wet key cell.name() {
      <circle class="wet" transform={to_middle_of(cell)} r="17"/>
    }
  </svg>
}
