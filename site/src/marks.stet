// The marks on the field that help with planning. Each is drawn where it is on the soil.
import ./art { PlantedBed }
import ./beds { middle_of }
import ./farm
import ./grid { Cell, Year, cells_of }
import ./hand
import ./harvest { has_failed }
import ./mistakes { Mistake }
import ./outline { outline, to_middle_of }
import ./plan { Planting }
import ./pointing
import ./reaping
import ./seasons
import ./spotlight

// The bed whose travels are shown.
pub fn followed_bed() -> Planting? {
  if hand.held is none {
    return hand.plan.planting_on(pointing.pointed_at else try hand.chosen, seasons.year)
  }

  aimed = try pointing.aimed
  if farm.field.can_plant_over(aimed.cells) { aimed } else { none }
}

// The three other places that a bed visits, each with the number of its year.
pub view Visits(planting: Planting) {
  for year in Year.all if year != seasons.year {
    cells = planting.soil_in(year, farm.side)
    <g class="visit crop-{planting.crop.name}">
      <path class="halo" d={outline(cells, 6)}/>
      <path class="line" d={outline(cells, 6)}/>
      <g
        class="tag"
        transform="{to_middle_of(middle_of(planting.cells).turned(year.turns, farm.side))} translate(-13 -14)"
      >
        <rect x="-14" y="-6" width="28" height="12" rx="6"/>
        <text y="2.6">"Year {year.number}"</text>
      </g>
    </g>
  }
}

pub view AimedBed(planting: Planting) {
  live cells = planting.soil_in(seasons.year, farm.side)

  <g class="aimed" class.has-no-room={not farm.field.can_plant_over(planting.cells)}>
    <PlantedBed crop={planting.crop} cells={@cells}/>
    <path class="rim" d={outline(@cells, 2)}/>
  </g>
}

// A bed that would go to the shed. The aimed bed may hide all of it, so its tag names its crop.
pub view Leaving(bed: Planting) {
  live edge = outline(bed.soil_in(seasons.year, farm.side), 4)
  live first = bed.first_patch(seasons.year, farm.side)

  <g class="leaving crop-{bed.crop.name}" data-patch={@first.name()}>
    <path class="halo" d={@edge}/>
    <path class="line" d={@edge}/>
    <g transform={to_middle_of(@first)}>
      <rect x="-23" y="-11" width="46" height="25" rx="4"/>
      <text y="0">{bed.crop.title}</text>
      <text y="10">"to shed"</text>
    </g>
  </g>
}

// Whether a patch's harvest fails in the year that's showing. A leaving bed's sign would seem to
// belong to the bed that's over it.
pub fn has_red_sign(soil: Cell) -> Bool {
  has_failed(soil, seasons.year, reaping.known_failures)
    and not pointing.leaving.any(bed => bed.soil_in(seasons.year, farm.side).has(soil))
}

// While a mistake is chosen, only its own signs are bright.
pub view Losses() {
  for soil in cells_of(farm.side) key soil.name() {
    if has_red_sign(soil) {
      <g
        class="loss"
        class.is-dim={
          spotlight.chosen is some(mistake) and not has_failed(soil, seasons.year, mistake.failures)
        }
        data-patch={soil.name()}
        transform="{to_middle_of(soil)} translate(17 -17)"
      >
        <circle r="7"/>
        <path d="M0 -3.5v3.5m0 3.3v0.1"/>
      </g>
    }
  }
}

// The beds of the chosen mistake, each with its own kind of line and its own tag, and its water.
// The rest is shaded, or they'd be hard to find on a small screen.
pub view Blamed(mistake: Mistake) {
  for soil in cells_of(farm.side) key soil.name() {
    if mistake.parts_of(soil, seasons.year, hand.plan).is_empty() {
      <rect class="shade" transform={to_middle_of(soil)} x="-30" y="-30" width="60" height="60"/>
    }
  }
  if mistake.other_bed() is some(bed) {
    <g class="blamed is-followed"><Outlined bed={bed} tag="Before"/></g>
  }
  <g class="blamed is-failing"><Outlined bed={mistake.blame.bed} tag="Fails"/></g>
  for soil in mistake.water() key soil.name() {
    <g
      class="blamed-water"
      data-patch={soil.name()}
      transform="{to_middle_of(soil)} translate(19 17)"
    >
      <circle class="halo" r="13"/>
      <circle class="line" r="13"/>
    </g>
  }
}

view Outlined(bed: Planting, tag: Str) {
  live edge = outline(bed.soil_in(seasons.year, farm.side), 2)

  <path class="halo" d={@edge}/>
  <path class="line" d={@edge}/>
  <g transform="{to_middle_of(bed.first_patch(seasons.year, farm.side))} translate(-12 20)">
    <rect x="-19" y="-8" width="38" height="16" rx="4"/>
    <text y="3.6">{tag}</text>
  </g>
}
