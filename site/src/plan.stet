// The planting plan: a square in which beds never overlap or stick out.
import ./beds { Bed, Spot }
import ./crops { Crop }
import ./grid { Cell, Side, Year, cells_of, is_read_before, opposite, year_after }

// A bed that's in the plan. `bed` is its number among its field's beds.
pub data Planting { bed: Int, crop: Crop, spot: Spot, cells: List<Cell> }

pub fn Planting.of(number: Int, bed: Bed, spot: Spot) -> Planting {
  Planting { bed: number, crop: bed.crop, spot, cells: bed.cells_at(spot) }
}

// The soil that this bed lies on in some year.
pub fn Planting.soil_in(self, year: Year, side: Side) -> List<Cell> {
  @cells.map(cell => cell.turned(year.turns, side))
}

// The first of those patches in reading order, which the bed is named by.
pub fn Planting.first_patch(self, year: Year, side: Side) -> Cell {
  claim @soil_in(year, side).has(result)
  claim every cell in @soil_in(year, side) { not is_read_before(cell, result) }

  first = @soil_in(year, side).min_by(cell => cell.reading_order())
  first else panic("a bed has at least one cell")
}

pub fn Planting.is_under(self, other: Planting) -> Bool {
  claim result == any cell: Cell { @cells.has(cell) and other.cells.has(cell) }

  other.cells.any(cell => @cells.has(cell))
}

pub type Plan { pub readonly side: Side, pub readonly plantings: List<Planting> }
  // No cell is under two beds, no bed is planted twice, and none crosses the fence.
  claim every cell: Cell { @plantings.count(planting => planting.cells.has(cell)) <= 1 }
  claim every bed: Int { @plantings.count(planting => planting.bed == bed) <= 1 }
  claim every planting in @plantings { planting.cells.all(cell => cell.is_inside(@side)) }

pub fn Plan.new(side: Side) -> Plan { Plan { side, plantings: [] } }

pub fn Plan.planting_of(self, bed: Int) -> Planting? {
  @plantings.first_where(planting => planting.bed == bed)
}

pub fn Plan.has_bed(self, bed: Int) -> Bool {
  claim result == (@plantings.count(planting => planting.bed == bed) == 1)

  @plantings.any(planting => planting.bed == bed)
}

pub fn Plan.is_bare(self, cell: Cell) -> Bool {
  not @plantings.any(planting => planting.cells.has(cell))
}

pub fn Plan.has_room_for(self, cells: [Cell]) -> Bool {
  claim result == every cell in cells {
    cell.is_inside(@side) and every planting in @plantings { not planting.cells.has(cell) }
  }

  cells.all(cell => cell.is_inside(@side) and @is_bare(cell))
}

pub fn Plan.is_full(self) -> Bool {
  claim result == every cell: Cell {
    if cell.is_inside(@side) {
      any planting in @plantings { planting.cells.has(cell) }
    }
  }

  cells_of(@side).all(cell => not @is_bare(cell))
}

// Returns false if there's no room for the bed, or if it's in the plan already.
pub fn Plan.plant(edit self, planting: Planting) -> Bool {
  claim result == (old @has_room_for(planting.cells) and not old @has_bed(planting.bed))
  claim if result { @plantings == old @plantings + [planting] } else { identical(self, old self) }
  claim @side == old @side

  if @has_bed(planting.bed) or not @has_room_for(planting.cells) { return false }
  @plantings.push(planting)
  true
}

pub fn Plan.without(self, bed: Int) -> Plan {
  claim result.plantings == @plantings.filter(planting => planting.bed != bed)
  claim result.side == @side

  Plan { side: @side, plantings: @plantings.filter(planting => planting.bed != bed) }
}

// The plan without the beds that this one would land on.
pub fn Plan.cleared_for(self, planting: Planting) -> Plan {
  claim result.plantings == @plantings.filter(other => not other.is_under(planting))
  claim result.side == @side

  Plan { side: @side, plantings: @plantings.filter(other => not other.is_under(planting)) }
}

// If some of a plan's beds have been planted again, any other one of them still fits.
pub proof fn the_rest_still_fit(whole: Plan, part: Plan, planting: Planting) {
  require part.side == whole.side, every kept in part.plantings { whole.plantings.has(kept) }
  require whole.plantings.has(planting), not part.plantings.has(planting)
  claim not part.has_bed(planting.bed) and part.has_room_for(planting.cells)
}

// The bed that lies on a cell of the soil in some year, once the plan has been turned that far.
pub fn Plan.planting_on(self, soil: Cell, year: Year) -> Planting? {
  drawn_at = soil.turned(opposite(year.turns), @side)
  @plantings.first_where(planting => planting.cells.has(drawn_at))
}

pub fn Plan.crop_on(self, soil: Cell, year: Year) -> Crop? { @planting_on(soil, year)?.crop }

// Whether one of a bed's cells is carried onto this soil by that year's turn.
pub spec fn visits(planting: Planting, soil: Cell, year: Year, side: Side) -> Bool {
  planting.cells.any(cell => cell.turned(year.turns, side) == soil)
}

// In a full plan, every cell of soil has exactly one bed on it in each year, and grows its crop.
pub proof fn one_crop_each_year(plan: Plan, soil: Cell, year: Year) {
  require plan.is_full() and soil.is_inside(plan.side)
  claim plan.plantings.count(planting => visits(planting, soil, year, plan.side)) == 1
  claim every planting in plan.plantings {
    if visits(planting, soil, year, plan.side) { plan.crop_on(soil, year) == planting.crop }
  }

  // Only one cell of the plan is carried onto this soil, and only one bed has that cell.
  drawn_at = soil.turned(opposite(year.turns), plan.side)
  prove drawn_at.is_inside(plan.side) and not plan.is_bare(drawn_at)

  // So the beds that visit the soil are just those that have that cell.
  prove every planting in plan.plantings {
    visits(planting, soil, year, plan.side) == planting.cells.has(drawn_at)
  }

  prove plan.plantings.count(planting => planting.cells.has(drawn_at)) == 1
}

// The warnings and the history look at unfinished plans too, where soil has a crop just when some
// bed visits it.
pub proof fn soil_grows_what_visits_it(plan: Plan, soil: Cell, year: Year) {
  require soil.is_inside(plan.side)
  claim match plan.crop_on(soil, year) {
    some(crop) => plan.plantings.any(it => visits(it, soil, year, plan.side) and it.crop == crop)
    none => not plan.plantings.any(it => visits(it, soil, year, plan.side))
  }
}

// What a farmer sees each spring: the beds of the top row, from left to right, have gone to the
// right column, from top to bottom, and each row below it has gone to the next column in.
pub proof fn each_spring_turns_the_plan_clockwise(plan: Plan, soil: Cell, year: Year) {
  require soil.is_inside(plan.side)

  spec next_soil = Cell { column: plan.side - 1 - soil.row, row: soil.column }
  claim plan.planting_on(next_soil, year_after(year)) == plan.planting_on(soil, year)
  claim every planting in plan.plantings {
    (plan.planting_on(soil, :first) == planting) == planting.cells.has(soil)
  }
}
