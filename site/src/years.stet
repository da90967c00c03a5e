// The row of four years under the field, each with a small picture of how the plan lies then.
import widgets/tabs
import ./art { BedShape }
import ./farm
import ./grid { Year }
import ./outline { cell_size, to_middle_of }
import ./seasons

pub view Years() {
  <tabs.Tabs
    id="years"
    class="years"
    aria-label="Years"
    items={Year.all}
    selected={seasons.year}
    on.select={seasons.show(value)}
  >
    view label(year) {
      <Thumbnail year={year}/>
      <span class="year-name">"Year {year.number}"</span>
    }
  </tabs.Tabs>
}

view Thumbnail(year: Year) {
  live width = farm.side * cell_size

  <svg class="thumbnail" viewBox="0 0 {@width} {@width}" aria-hidden="true">
    for planting in farm.plan.plantings key planting.bed {
      <g class="crop-{planting.crop.name}">
        <BedShape cells={planting.soil_in(year, farm.side)}/>
      </g>
    }
    for cell, _ in farm.field.ground.water key cell.name() {
      if farm.field.ground.wetness(cell, year) != :dry {
        <circle class="wet" transform={to_middle_of(cell)} r="17"/>
      }
    }
  </svg>
}
