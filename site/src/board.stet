// The field itself: the soil, the plan that lies on it, and the water that shows through.
import ./art { BedShape, Plant, Stakes, WaterSign }
import ./crosses { Crosses }
import ./farm
import ./grid { Year, cells_of, column_letter }
import ./hand
import ./harvest { has_failed }
import ./marks { AimedBed, Blamed, Leaving, Losses, Visits, followed_bed }
import ./outline { cell_size, to_middle_of }
import ./patches { Patches }
import ./plan { Planting }
import ./pointing
import ./reaping
import ./seasons
import ./spotlight

pub view Board() {
  live width = farm.side * cell_size

  <div id="fence" class="fence">
    <div class="letters" aria-hidden="true">
      for column in 0..farm.side { <span>{column_letter(column)}</span> }
    </div>
    <div class="numbers" aria-hidden="true">
      for row in 1..=farm.side { <span>"{row}"</span> }
    </div>
    for corner in 0..4 {
      <svg class="corner corner-{corner}" viewBox="0 0 20 20" aria-hidden="true">
        <path d="M7 18Q7 7 18 7m-3.5 -3l3.5 3l-3 3.5"/>
      </svg>
    }
    <div id="soil">
      <svg viewBox="0 0 {@width} {@width}" aria-hidden="true">
        <Soil/>
        <TurningPlan key={farm.entry.id}/>
        if pointing.aimed is some(planting) { <AimedBed planting={planting}/> }
        <Waters/>
        if not seasons.is_turning { <Marks/> }
      </svg>
      <Patches/>
    </div>
    <p class="caption">"Year {seasons.year.number} · {how_it_lies(seasons.year)}"</p>
  </div>
}

table how_it_lies(year: Year) -> Str {
  :first  => "the plan as it's drawn"
  :second => "a quarter turn clockwise"
  :third  => "half a turn"
  :fourth => "three quarters of a turn"
}

view Soil() {
  for i, cell in cells_of(farm.side) key i {
    <g transform={to_middle_of(cell)}>
      <rect class="earth" x="-29" y="-29" width="58" height="58" rx="5"/>
      <path class="furrows" d="M-20 -15h40M-20 0h40M-20 15h40"/>
    </g>
  }
}

// The beds are drawn as they lie in the first year, and the whole group is turned from there.
view TurningPlan() {
  <g
    class="plan"
    class.is-seedling={reaping.is_playing and not reaping.is_reaped(seasons.year)}
    class.is-turning={seasons.is_turning}
    style.--turn="{seasons.quarters_turned * 90}deg"
  >
    for planting in hand.plan.plantings key planting.bed { <GrowingBed planting={planting}/> }
  </g>
}

view GrowingBed(planting: Planting) {
  <g class="bed crop-{planting.crop.name}" class.is-leaving={pointing.leaving.has(planting)}>
    <BedShape cells={planting.cells}/>
    if farm.field.is_staked(planting.bed) { <Stakes cells={planting.cells}/> }
    for i, cell in planting.cells key i {
      soil = cell.turned(seasons.year.turns, farm.side)
      <g
        style.--delay="{(soil.column + soil.row) * 35}ms"
        class.is-lost={has_failed(soil, seasons.year, reaping.known_failures)}
        transform={to_middle_of(cell)}
      >
        <rect class="blight" x="-24" y="-24" width="48" height="48" rx="9"/>
        <g class="upright"><g class="plant"><Plant crop={planting.crop}/></g></g>
      </g>
    }
  </g>
}

view Marks() {
  if spotlight.chosen is some(mistake) { <Blamed mistake={mistake}/> }
  if followed_bed() is some(planting) { <Visits planting={planting}/> }
  <Crosses/>
  for bed in pointing.leaving key bed.bed { <Leaving bed={bed}/> }
  <Losses/>
}

// Water is drawn over the beds, so that a bed never hides it.
view Waters() {
  for cell, water in farm.field.ground.water key cell.name() {
    is_wet = farm.field.ground.wetness(cell, seasons.year) != :dry
    <g class="water" class.is-wet={is_wet} transform={to_middle_of(cell)}>
      <path class="puddle" d="M-30 17q7.5 -5 15 0t15 0t15 0t15 0V30H-30Z"/>
      <g transform="translate(19 17) scale(0.9)"><WaterSign water={water}/></g>
    </g>
  }
}
