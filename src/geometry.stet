// Exact plane geometry. Positions are whole steps east and north of the grid's south-west corner,
// so no test here depends on rounding.

// Corners can stand between the grid's lines, at 25 steps to a cell. That's odd, so no corner is
// level with a cell's centre, and it divides 100, so every corner is an exact decimal on the map.
pub const cell_steps = 25

// This is ten times the widest grid, and small enough for every product here to fit in an Int.
pub type Coordinate = Int where -250_000_000 <= it <= 250_000_000

pub data Point { x: Coordinate, y: Coordinate }

pub type CornerLimit = Int where it >= 3, "has to be at least 3"

// Twice the area of the triangle. It's positive if c is left of the line from a to b, negative if
// it's to the right, and zero if it's on that line.
pub fn turn(a: Point, b: Point, c: Point) -> Int {
  (b.x - a.x) * (c.y - a.y) - (b.y - a.y) * (c.x - a.x)
}
