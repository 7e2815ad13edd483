// Which cells of the grid have to be warned.

pub const max_side = 1_000_000

// A grid's number of columns or of rows.
pub type Side = Int where 1 <= it <= max_side

// The cells go row by row, from the south-west corner.
pub data Marks { columns: Side, rows: Side, cells: List<Bool> } where cells.size == columns * rows
