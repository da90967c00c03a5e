// A field is one puzzle: some ground, and the beds that have to be fitted onto it.
import ./beds { Bed, Spot, bounds_of, middle_of }
import ./crops { Crop }
import ./grid { Cell, Side, Turns, Year, all_turns, opposite }
import ./ground { Ground }
import ./plan { Plan, Planting }

// `start` has the beds that the farmer has staked down, which can't be moved.
pub type Field {
  pub readonly ground: Ground,
  pub readonly beds: List<Bed>,
  pub readonly start: Plan,
}
  claim every staked in @start.plantings { is_one_of(staked, @beds) }

// Whether a planting has the crop and the shape of the bed whose number it bears.
pub spec fn is_one_of(planting: Planting, beds: [Bed]) -> Bool {
  bed = beds.get(planting.bed) else return false
  planting.crop == bed.crop and bed.lies_on(planting.cells, planting.spot)
}

// So a bed's number and its spot are all that has to be saved.
pub proof fn a_spot_settles_a_planting(a: Planting, b: Planting, beds: [Bed]) {
  require is_one_of(a, beds), is_one_of(b, beds), a.bed == b.bed, a.spot == b.spot
  claim identical(a, b)
}

// Whether a plan is one for this field. It has the field's size, its staked beds where they were
// staked, and no beds but the field's own.
pub spec fn Field.allows(self, plan: Plan) -> Bool {
  plan.side == @start.side
    and (every staked in @start.plantings { plan.plantings.has(staked) })
    and (every planting in plan.plantings { is_one_of(planting, @beds) })
}

// One bed of a finished plan, from which a field is made.
pub data Plot { crop: Crop, cells: List<Cell>, is_staked: Bool = false }

pub fn Field.side(self) -> Side { @start.side }

pub fn Field.is_staked(self, bed: Int) -> Bool {
  claim result == any staked in @start.plantings { staked.bed == bed }

  @start.has_bed(bed)
}

// Any other bed can go back to the shed, so only the fence and the staked beds keep one out.
pub fn Field.can_plant_over(self, cells: [Cell]) -> Bool { @start.has_room_for(cells) }

pub fn Field.planting(self, bed: Int, spot: Spot) -> Planting {
  claim result.bed == bed and result.spot == spot and is_one_of(result, @beds)

  Planting.of(bed, @beds[bed], spot)
}

// The beds are sorted and laid flat, so that neither their order nor the way that they face gives
// the answer away.
pub fn Field.of(side: Side, ground: Ground, plots: [Plot]) -> Field {
  var field = Field { ground, beds: [], start: Plan(side) }
  for number, plot in plots.sorted_by(plot => (Int(plot.crop), -plot.cells.size)) {
    turns = flattest_turn(plot.cells)
    flat = plot.cells.map(cell => cell.spun(turns)).sorted_by(cell => cell.reading_order())
    field.beds.push(Bed.of(plot.crop, flat))

    spot = Spot { handle: middle_of(flat).spun(opposite(turns)), turns: opposite(turns) }
    if plot.is_staked and not field.start.plant(field.planting(number, spot)) {
      panic("staked beds don't overlap")
    }
  }

  field
}

// Beds of the same shape end up facing the same way, however they faced at first.
fn flattest_turn(cells: [Cell]) -> Turns {
  all_turns.min_by(turns => silhouette(cells.map(cell => cell.spun(turns)))) else 0
}

fn silhouette(cells: [Cell]) -> (Int, List<(Int, Int)>) {
  bounds = bounds_of(cells)
  offsets = cells.map(cell => cell.minus(bounds.corner))
  (bounds.height, offsets.map(cell => cell.reading_order()).sorted())
}

// Reads a field from a picture of one answer, with the ground drawn beside it:
//
//     C1 C1 b1 | . . ~
//
// A bed is its crop's first letter and a number, and a capital letter stakes it down. On the
// ground, ~ is a marsh, and a digit is a flood in that year.
pub fn Field.drawn(picture: Str) -> Field {
  var plots = Map<Text, Plot>(), ground = Ground {}
  for row, line in picture.lines() {
    (beds, water) = line.cut('|')
    for column, mark in beds.words().list() {
      plots.get_or_insert(mark, empty_plot(mark)).cells.push(Cell { column, row })
    }

    for column, mark in (water else "").words().list() {
      if mark == "~" { ground.water[Cell { column, row }] = :marsh }
      if mark.to_int() is some(year) {
        ground.water[Cell { column, row }] = :flood(Year.all[year - 1])
      }
    }
  }

  Field.of(picture.lines().size, ground, plots.values())
}

fn empty_plot(mark: Str) -> Plot {
  initial = mark[..1].lower_ascii()
  crop = Crop.all.first_where(crop => crop.name.starts_with(initial)) else panic("no such crop")
  Plot { crop, cells: [], is_staked: not mark.starts_with(initial) }
}
