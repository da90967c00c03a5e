// The square grid, and what a quarter turn does to it.

// How many cells there are along one edge of a field.
pub type Side = Int where 2 <= it <= 8

// A number of quarter turns clockwise.
pub type Turns = Int where 0 <= it <= 3

// Every way that a bed can face. Ties between them go by this order, so addresses depend on it.
pub const all_turns: List<Turns> = [0, 1, 2, 3]

pub table Year | number: Int | turns: Turns {
  first        | 1           | 0
  second       | 2           | 1
  third        | 3           | 2
  fourth       | 4           | 3
}

// The years go round, so the fourth is the one before the first.
pub table year_before(year: Year) -> Year {
  :first  => :fourth
  :second => :first
  :third  => :second
  :fourth => :third
}

pub table year_after(year: Year) -> Year {
  :first  => :second
  :second => :third
  :third  => :fourth
  :fourth => :first
}

// Columns run to the right and rows run down, from 0 at the top left.
pub data Cell { column: Int, row: Int }

pub fn Cell.is_inside(self, side: Side) -> Bool { 0 <= @column < side and 0 <= @row < side }

// The name that's painted on the fence, such as "B3".
pub fn Cell.name(self) -> Text { "{column_letter(@column)}{@row + 1}" }

pub fn column_letter(column: Int) -> Text { "ABCDEFGH"[column..column + 1] }

// The key that sorts cells as a page is read: row by row, and each row from the left.
pub fn Cell.reading_order(self) -> (Int, Int) { (@row, @column) }

pub fn Cell.plus(self, offset: Cell) -> Cell {
  Cell { column: @column + offset.column, row: @row + offset.row }
}

pub fn Cell.minus(self, offset: Cell) -> Cell {
  Cell { column: @column - offset.column, row: @row - offset.row }
}

pub fn Cell.distance_squared(self, other: Cell) -> Int {
  (@column - other.column).pow(2) + (@row - other.row).pow(2)
}

// Where this cell goes when it's turned clockwise about column 0 and row 0.
pub fn Cell.spun(self, turns: Turns) -> Cell {
  match turns {
    0 => self
    1 => Cell { column: -@row, row: @column }
    2 => Cell { column: -@column, row: -@row }
    else => Cell { column: @row, row: -@column }
  }
}

// Where this cell goes when the whole square is turned clockwise.
pub fn Cell.turned(self, turns: Turns, side: Side) -> Cell {
  last = side - 1
  match turns {
    0 => self
    1 => Cell { column: last - @row, row: @column }
    2 => Cell { column: last - @column, row: last - @row }
    else => Cell { column: @row, row: last - @column }
  }
}

// The turns that undo these ones.
pub fn opposite(turns: Turns) -> Turns { (4 - turns) % 4 }

pub spec fn is_read_before(a: Cell, b: Cell) -> Bool {
  a.row < b.row or (a.row == b.row and a.column < b.column)
}

spec fn is_in_reading_order(cells: [Cell]) -> Bool {
  every j in 0..cells.size {
    every i in 0..j { is_read_before(cells[i], cells[j]) }
  }
}

// Every cell of a field, once each, in reading order.
pub fn cells_of(side: Side) -> List<Cell> {
  claim every cell: Cell { result.has(cell) == cell.is_inside(side) }
  claim result.size == side * side
  claim is_in_reading_order(result)
  claim never panics
  claim terminates

  var cells = List<Cell>()
  for row in 0..side {
    // The list has just the cells that are read before the next one, in order.
    invariant cells.size == row * side and is_in_reading_order(cells)
    invariant every cell: Cell { cells.has(cell) == (cell.is_inside(side) and cell.row < row) }

    for column in 0..side {
      invariant cells.size == row * side + column and is_in_reading_order(cells)
      invariant every cell: Cell {
        cells.has(cell) == (cell.is_inside(side) and is_read_before(cell, Cell { column, row }))
      }

      cells.push(Cell { column, row })
    }
  }

  cells
}

// Each year turns the square one quarter further, and the fourth turn brings it home.
pub proof fn each_year_is_a_quarter_turn(cell: Cell, year: Year, side: Side) {
  require cell.is_inside(side)
  claim cell.turned(year.turns, side).turned(1, side) == cell.turned(year_after(year).turns, side)
  claim year_before(year_after(year)) == year
}

// A turn loses no cell and doubles none, since it stays in the square and can be undone.
pub proof fn turning_loses_nothing(cell: Cell, turns: Turns, side: Side) {
  require cell.is_inside(side)
  claim cell.turned(turns, side).is_inside(side)
  claim cell.turned(turns, side).turned(opposite(turns), side) == cell
}

// A step is a quarter turn clockwise as it's seen on the screen. The top left corner goes to the
// top right, what was to the right of a cell ends up below it, and what was below ends up to its
// left. No other way of moving the cells does all three.
pub proof fn a_step_is_clockwise(cell: Cell, side: Side) {
  require cell.is_inside(side)

  spec moved = cell.turned(1, side)
  claim Cell { column: 0, row: 0 }.turned(1, side) == Cell { column: side - 1, row: 0 }
  claim Cell { ..cell, column: cell.column + 1 }.turned(1, side)
    == Cell { ..moved, row: moved.row + 1 }
  claim Cell { ..cell, row: cell.row + 1 }.turned(1, side)
    == Cell { ..moved, column: moved.column - 1 }
}

// The years come in the order of their numbers, and the first has the square as it's drawn.
pub proof fn years_are_as_numbered(cell: Cell, year: Year, side: Side) {
  claim Year.all.map(it => it.number) == [1, 2, 3, 4]
  claim year_after(year).number == year.number % 4 + 1
  claim if year.number == 1 { cell.turned(year.turns, side) == cell }
}
