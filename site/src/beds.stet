// Beds, and the cells that one covers when it's put down.
import ./crops { Crop }
import ./grid { Cell, Side, Turns }

// A bed's shape is its cells as seen from one of them, its handle, which is at column 0 and row 0.
pub data Bed { crop: Crop, shape: List<Cell> }

// Where a bed's handle is, and how far the bed is turned about it.
pub data Spot { handle: Cell, turns: Turns }

// Makes a bed from cells that are anywhere. The handle is the cell nearest to their middle.
pub fn Bed.of(crop: Crop, cells: [Cell]) -> Bed {
  handle = middle_of(cells)
  Bed { crop, shape: cells.map(cell => cell.minus(handle)) }
}

pub fn middle_of(cells: [Cell]) -> Cell {
  middle = cells.min_by(cell => cells.sum(other => cell.distance_squared(other)))
  middle else panic("a bed has at least one cell")
}

pub fn Bed.cells_at(self, spot: Spot) -> List<Cell> {
  @shape.map(offset => spot.handle.plus(offset.spun(spot.turns)))
}

// The spot that puts one block of a bed, given as a cell of its shape, on `cell`.
pub fn Spot.placing(block: Cell, cell: Cell, turns: Turns) -> Spot {
  Spot { handle: cell.minus(block.spun(turns)), turns }
}

// Where a bed is once the whole plan has been turned.
pub fn Spot.turned(self, turns: Turns, side: Side) -> Spot {
  Spot { handle: @handle.turned(turns, side), turns: (@turns + turns) % 4 }
}

// The smallest box that holds some cells.
pub data Bounds { corner: Cell, width: Int, height: Int }

pub fn bounds_of(cells: [Cell]) -> Bounds {
  columns = cells.map(cell => cell.column)
  rows = cells.map(cell => cell.row)
  corner = Cell { column: columns.min() else 0, row: rows.min() else 0 }
  width = (columns.max() else -1) + 1 - corner.column
  height = (rows.max() else -1) + 1 - corner.row
  Bounds { corner, width, height }
}
