// Works out the SVG path round a bed.
import ./grid { Cell }

// How wide one cell is in every drawing.
pub const cell_size = 60

const corner_radius = 9

// A corner of an outline, with the directions in which the line arrives and leaves.
type Corner { point: Cell, arriving: Cell, leaving: Cell }

// A path with rounded corners, `inset` inside the cells' edge. The cells have to be joined by their
// sides, with no hole.
pub fn outline(cells: [Cell], inset: Int) -> Text {
  var path = ""
  for corner in corners_of(cells) {
    (x, y) = corner.inset_by(inset)
    path.add(if path.is_empty() { "M" } else { "L" })
    path.add("{step_from(x, y, corner.arriving.spun(2))}Q{x} {y} {step_from(x, y, corner.leaving)}")
  }

  path + "Z"
}

pub fn corner_points(cells: [Cell], inset: Int) -> List<(Int, Int)> {
  corners_of(cells).map(corner => corner.inset_by(inset))
}

fn Corner.inset_by(self, inset: Int) -> (Int, Int) {
  // The line runs clockwise, so the inside is always to its right.
  inward = @arriving.spun(1).plus(@leaving.spun(1))
  (@point.column * cell_size + inward.column * inset, @point.row * cell_size + inward.row * inset)
}

fn step_from(x: Int, y: Int, direction: Cell) -> Text {
  "{x + direction.column * corner_radius} {y + direction.row * corner_radius}"
}

fn corners_of(cells: [Cell]) -> List<Corner> {
  edges = edges_of(cells)
  var corners = List<Corner>()
  var point = cells.min_by(cell => cell.reading_order()) else return []
  var arriving = Cell { column: 0, row: -1 }
  for _ in 0..edges.size {
    leaving = edges.get(point) else panic("an outline is one closed line")
    if leaving != arriving { corners.push(Corner { point, arriving, leaving }) }
    point = point.plus(leaving)
    arriving = leaving
  }

  corners
}

// For each point on the outline, the direction in which it goes on. A cell's top left corner has
// the same column and row as the cell.
fn edges_of(cells: [Cell]) -> Map<Cell, Cell> {
  var edges = Map<Cell, Cell>()
  for cell in cells {
    var point = cell, direction = Cell { column: 1, row: 0 }
    for _ in 0..4 {
      if not cells.has(cell.plus(direction.spun(3))) { edges[point] = direction }
      point = point.plus(direction)
      direction = direction.spun(1)
    }
  }

  edges
}

// The SVG transform that goes to the middle of a cell.
pub fn to_middle_of(cell: Cell) -> Text {
  half = cell_size / 2
  "translate({cell.column * cell_size + half} {cell.row * cell_size + half})"
}
