// Beds, and the cells that one covers when it's put down.
import ./crops { Crop }
import ./grid { Cell, Side, Turns }

// A bed's shape is its cells as seen from one of them, its handle, which is at column 0 and row 0.
pub data Bed { crop: Crop, shape: List<Cell> }

// Where a bed's handle is, and how far the bed is turned about it.
pub data Spot { handle: Cell, turns: Turns }

// Makes a bed from cells that are anywhere. The handle is the cell nearest to their middle.
pub fn Bed.of(crop: Crop, cells: [Cell]) -> Bed {
  handle = middle_of(cells)
  Bed { crop, shape: cells.map(cell => cell.minus(handle)) }
}

pub fn middle_of(cells: [Cell]) -> Cell {
  middle = cells.min_by(cell => cells.sum(other => cell.distance_squared(other)))
  middle else panic("a bed has at least one cell")
}

pub fn Bed.cells_at(self, spot: Spot) -> List<Cell> {
  claim @lies_on(result, spot)

  @shape.map(offset => spot.handle.plus(offset.spun(spot.turns)))
}

// The spot that puts one block of a bed, given as a cell of its shape, on `cell`.
pub fn Spot.placing(block: Cell, cell: Cell, turns: Turns) -> Spot {
  Spot { handle: cell.minus(block.spun(turns)), turns }
}

// Where a bed is once the whole plan has been turned.
pub fn Spot.turned(self, turns: Turns, side: Side) -> Spot {
  Spot { handle: @handle.turned(turns, side), turns: (@turns + turns) % 4 }
}

// The smallest box that holds some cells.
pub data Bounds { corner: Cell, width: Int, height: Int }

pub fn bounds_of(cells: [Cell]) -> Bounds {
  columns = cells.map(cell => cell.column)
  rows = cells.map(cell => cell.row)
  corner = Cell { column: columns.min() else 0, row: rows.min() else 0 }
  width = (columns.max() else -1) + 1 - corner.column
  height = (rows.max() else -1) + 1 - corner.row
  Bounds { corner, width, height }
}

// Whether these cells are the bed's blocks, one for one, when it's at this spot.
pub spec fn Bed.lies_on(self, cells: [Cell], spot: Spot) -> Bool {
  cells.size == @shape.size and every i in 0..cells.size { lands_on(@shape[i], cells[i], spot) }
}

spec fn lands_on(block: Cell, cell: Cell, spot: Spot) -> Bool {
  (right, down) = (cell.column - spot.handle.column, cell.row - spot.handle.row)
  match spot.turns {
    0 => right == block.column and down == block.row
    1 => down == block.column and right == -block.row
    2 => right == -block.column and down == -block.row
    else => down == -block.column and right == block.row
  }
}

// Twice the area of a triangle of cells. It's negative if they go round anticlockwise, so a mirror
// would change its sign.
spec fn winding(a: Cell, b: Cell, c: Cell) -> Int {
  (b.column - a.column) * (c.row - a.row) - (b.row - a.row) * (c.column - a.column)
}

spec fn gap_squared(a: Cell, b: Cell) -> Int {
  (a.column - b.column) * (a.column - b.column) + (a.row - b.row) * (a.row - b.row)
}

// Wherever a bed is put, it has all of its blocks, as far apart as they were, and isn't flipped.
pub proof fn a_bed_keeps_its_shape(bed: Bed, cells: [Cell], spot: Spot, i: Int, j: Int, k: Int) {
  require bed.lies_on(cells, spot)
  require 0 <= i < bed.shape.size, 0 <= j < bed.shape.size, 0 <= k < bed.shape.size

  spec shape = bed.shape
  claim cells.size == shape.size
  claim gap_squared(cells[i], cells[j]) == gap_squared(shape[i], shape[j])
  claim winding(cells[i], cells[j], cells[k]) == winding(shape[i], shape[j], shape[k])
}

// A bed with no turns lies as its shape does, and each turn takes it round as a year does the plan.
pub proof fn a_bed_turns_as_the_plan_does(bed: Bed, spot: Spot, turns: Turns, side: Side, i: Int) {
  require 0 <= i < bed.shape.size
  claim if spot.turns == 0 { bed.cells_at(spot)[i] == spot.handle.plus(bed.shape[i]) }
  claim bed.cells_at(spot.turned(turns, side))[i] == bed.cells_at(spot)[i].turned(turns, side)
}
