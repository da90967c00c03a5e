// Makes up a field from a seed. It starts from a healthy plan, so there's always an answer.
//
// An address has to give the same field for ever, so this draws only by `below`, `sample` and
// `shuffle`, whose results Stet promises not to change.
import random { Rng }
import ./crops { Crop }
import ./field { Field, Plot }
import ./grid { Cell, Side, Year, cells_of }
import ./ground { Ground }

const steps = [(1, 0), (0, 1), (-1, 0), (0, -1)].map(((column, row)) => Cell { column, row })

// A bed is smaller than this only if it's hemmed in.
const smallest_bed = 3
const largest_bed = 6

// A good mix takes about 50 tries on average, so the odds that a seed needs more than this are
// below 1 in 10^70.
const most_tries = 10_000

// Wild fields come in the same sizes as the farm's. A smaller square has no room for a good mix.
pub type WildSide = Int where 4 <= it <= 7

pub fn field(side: WildSide, seed: Int) -> Field {
  claim terminates
  claim result.side() == side

  var rng = random.new(seed)
  var plots = varied_plots(side, most_tries, edit rng) else panic("some try gives a good mix")
  rng.shuffle(edit plots)
  for edit plot in plots[..max(1, side - 4)] { plot.is_staked = true }
  Field.of(side, water_for(plots, side, edit rng), plots)
}

// Clover would grow everywhere and make a dull puzzle, so this tries until it gets a good mix.
fn varied_plots(side: WildSide, tries: Int, edit rng: Rng) -> List<Plot>? {
  for _ in 0..tries {
    shapes = cut_up(side, edit rng)
    if shapes.any(cells => cells.size == 1) { continue }
    var plots = List<Plot>()
    if sow(edit plots, shapes, side, edit rng) and is_varied(plots, side) { return plots }
  }

  none
}

fn is_varied(plots: [Plot], side: Side) -> Bool {
  Crop.all.all(crop => {
    area = plots.filter(plot => plot.crop == crop).sum(plot => plot.cells.size)
    0 < area and area * 5 <= side * side * 2
  })
}

// Divides the square into shapes, each grown from the first cell that's still free.
fn cut_up(side: WildSide, edit rng: Rng) -> List<List<Cell>> {
  var free = cells_of(side), shapes = List<List<Cell>>()
  while not free.is_empty() {
    var shape: List<Cell> = [free.remove(0)]
    wanted_size = smallest_bed + rng.below(min(side, largest_bed) - smallest_bed + 1)
    for _ in 1..wanted_size {
      // A cell that touches the shape twice is listed twice, which makes for blockier beds.
      edge = shape.flat_map(cell => steps.map(step => cell.plus(step))).filter(it => free.has(it))
      if edge.is_empty() { break }
      next = edge[rng.below(edge.size)]
      free.retain(cell => cell != next)
      shape.push(next)
    }

    shapes.push(shape)
  }

  shapes
}

// Gives the remaining shapes crops that may follow one another, trying clover last.
fn sow(edit plots: List<Plot>, shapes: [List<Cell>], side: Side, edit rng: Rng) -> Bool {
  decreases max(shapes.size - plots.size, 0)
  claim result or plots.size == old plots.size

  cells = shapes.get(plots.size) else return true
  var crops: List<Crop> = [:beans, :wheat, :roots]
  rng.shuffle(edit crops)
  crops.push(:clover)
  for crop in crops {
    plot = Plot { crop, cells: copy cells }
    plots.push(plot)
    is_healthy = plots.all(other => may_follow(plot, other, side) and may_follow(other, plot, side))
    if is_healthy and sow(edit plots, shapes, side, edit rng) { return true }
    _ = plots.pop()
  }

  false
}

fn may_follow(later: Plot, earlier: Plot, side: Side) -> Bool {
  later.crop.may_follow(earlier.crop)
    or not later.cells.any(cell => earlier.cells.has(cell.turned(1, side)))
}

// Puts marshes and floods only where the answer's crops can stand them.
fn water_for(plots: [Plot], side: Side, edit rng: Rng) -> Ground {
  var ground = Ground {}
  for cell in rng.sample(cells_of(side), side * side) {
    if ground.water.size == side - 1 { break }
    year = Year.all[rng.below(4)]
    wants_marsh = ground.water.size % 2 == 1
    if wants_marsh and Year.all.all(it => crop_on(cell, it, plots, side).grows_in(:marshy)) {
      ground.water[cell] = :marsh
    } else if crop_on(cell, year, plots, side).grows_in(:flooded) {
      ground.water[cell] = :flood(year)
    }
  }

  ground
}

fn crop_on(soil: Cell, year: Year, plots: [Plot], side: Side) -> Crop {
  at = plots.find_where(plot => plot.cells.any(cell => cell.turned(year.turns, side) == soil))
  plots[at else panic("the plots cover the square")].crop
}
