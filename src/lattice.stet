// Where an outline's corners can stand. Both methods draw at 25ths of a cell, but short decimals
// seldom fall on those, or on the grid's lines. So the checks and the count work on any lattice.
import ./geometry { Bounds, Point, Polygons, cell_steps }
import ./marks { Side, max_side }

// Point (0, 0) is `west` and `south` from the grid's south-west corner, the points are `step`
// apart, and a cell is `cell` wide. Any unit will do that makes all four whole.
pub data Lattice { west: i128, south: i128, step: i128, cell: i128 } where step > 0 and cell > 0

// The lattice that both methods draw on.
pub const steps = Lattice { west: 0, south: 0, step: 1, cell: cell_steps }

// A warning area's polygons.
pub data Outline { rings: Polygons, lattice: Lattice = steps }

// How far a point is from the grid's south-west corner, in a lattice's unit.
pub spec data Spot { x: Int, y: Int }

pub spec fn Lattice.spot(self, point: Point) -> Spot {
  Spot { x: @west + @step * point.x, y: @south + @step * point.y }
}

pub fn Lattice.x_of(self, point: Point) -> i128 { @west + @step * point.x }
pub fn Lattice.y_of(self, point: Point) -> i128 { @south + @step * point.y }

// The smallest rectangle on this lattice that holds one that's given in steps.
pub fn Lattice.around(self, bounds: Bounds) -> Bounds {
  require @cell % cell_steps == 0

  unit = @cell / cell_steps
  Bounds {
    west: Int((unit * bounds.west - @west).floor_div(@step)),
    south: Int((unit * bounds.south - @south).floor_div(@step)),
    east: -Int((@west - unit * bounds.east).floor_div(@step)),
    north: -Int((@south - unit * bounds.north).floor_div(@step)),
  }
}

// The nearest point in steps to one that's near the grid.
pub fn Lattice.nearest_step(self, point: Point) -> Point {
  Point { x: @in_steps(@x_of(point)), y: @in_steps(@y_of(point)) }
}

fn Lattice.in_steps(self, distance: i128) -> Int {
  (F64(distance) / F64(@cell) * F64(cell_steps)).round().to_int() else panic("it's near the grid")
}

// How far beyond the grid a point may be. One on the grid's edge needs no leeway.
pub type Leeway = no_leeway | under_half_a_cell

pub spec fn Lattice.keeps_to_grid(
  self,
  point: Point,
  columns: Side,
  rows: Side,
  leeway: Leeway,
) -> Bool {
  Spot { x, y } = @spot(point)
  match leeway {
    :no_leeway => 0 <= x <= columns * @cell and 0 <= y <= rows * @cell
    :under_half_a_cell =>
      -@cell < 2 * x < (2 * columns + 1) * @cell and -@cell < 2 * y < (2 * rows + 1) * @cell
  }
}

pub fn Lattice.check_keeps_to_grid(
  self,
  point: Point,
  columns: Side,
  rows: Side,
  leeway: Leeway,
) -> Bool {
  claim result == @keeps_to_grid(point, columns, rows, leeway)

  (x, y) = (@x_of(point), @y_of(point))
  beyond = max(max(-x, x - @cell * columns), max(-y, y - @cell * rows))
  match leeway {
    :no_leeway => beyond <= 0
    :under_half_a_cell => 2 * beyond < @cell
  }
}

// The first column or row n for which n * size is at least `distance`. It's `max_side` if no grid
// has one, since on a coarse lattice it can be too far off for an Int.
pub spec fn line_from(distance: Int, size: Int) -> Int {
  require size > 0
  claim 0 <= result <= max_side

  min(max(distance.ceil_div(size), 0), max_side)
}

pub inline fn first_line_from(distance: i128, size: i128) -> Int {
  require size > 0
  claim result == line_from(distance, size)

  if distance <= 0 { return 0 }

  // On steps the numbers are small, and dividing Ints is much quicker.
  if Int.of(distance) is some(short) and Int.of(size) is some(small) {
    return min(short.ceil_div(small), max_side)
  }

  Int(min((distance - 1) / size + 1, max_side))
}
