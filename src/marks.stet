// Which cells of the grid have to be warned.
import ./geometry { Bounds, cell_steps }

pub const max_side = 1_000_000

// A grid's number of columns or of rows.
pub type Side = Int where 1 <= it <= max_side

pub fn grid_bounds(columns: Side, rows: Side) -> Bounds {
  Bounds { west: 0, south: 0, east: columns * cell_steps, north: rows * cell_steps }
}

// The cells go row by row, from the south-west corner.
pub data Marks { columns: Side, rows: Side, cells: List<Bool> } where cells.size == columns * rows

pub type Index = Int where 0 <= it < max_side

// Columns count from the west, and rows from the south.
pub data Cell { column: Index, row: Index }

pub spec fn cell_at(marks: Marks, index: Int) -> Cell {
  require 0 <= index < marks.cells.size
  claim result.column < marks.columns and result.row < marks.rows
  claim result.row * marks.columns + result.column == index

  Cell { column: index % marks.columns, row: index / marks.columns }
}

pub spec fn Marks.has(self, cell: Cell) -> Bool {
  cell.column < @columns and @cells.get(cell.row * @columns + cell.column) == true
}

pub fn Marks.index_of(self, cell: Cell) -> Int {
  require cell.column < @columns, cell.row < @rows
  claim 0 <= result < @cells.size
  claim result % @columns == cell.column and result / @columns == cell.row

  cell.row * @columns + cell.column
}
