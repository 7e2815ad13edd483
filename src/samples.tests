// Sample marks, rings and populations for tests, and slow models to compare the program with.
import random
import ./geometry { Point, cell_steps }
import ./marks { Marks }
import ./people { People }

// Reads a picture, with north at the top and # for a marked cell.
pub fn drawn(picture: Str) -> Marks {
  lines = picture.lines().reversed()
  var cells = List<Bool>()
  for line in lines {
    for byte in line.bytes { cells.push(byte == '#') }
  }

  Marks { columns: lines[0].size, rows: lines.size, cells }
}

// Marks cells at random, from a few specks to nearly all, on a grid of up to `side` each way.
pub fn scattered(seed: Int, side: Int) -> Marks {
  var rng = random.new(seed)
  columns = rng.between(1, side)
  rows = rng.between(1, side)
  share = 0.1 + 0.8 * rng.float()
  Marks { columns, rows, cells: List.filled_by(columns * rows, _ => rng.chance(share)) }
}

// Makes a ring from corners that are counted in whole cells.
pub fn in_cells(corners: [(Int, Int)]) -> List<Point> {
  corners.map(((x, y)) => Point { x: x * cell_steps, y: y * cell_steps })
}

// A ring of 3 to 8 corners anywhere on or near a grid of 6 by 6 cells. It may cross itself.
pub fn wild_ring(edit rng: random.Rng) -> List<Point> {
  // Whole cells often put a centre right on an edge.
  unit = if rng.chance(0.5) { cell_steps } else { 1 }
  reach = 8 * cell_steps / unit
  List.filled_by(rng.between(3, 8), _ => Point {
    x: rng.below(reach) * unit - cell_steps,
    y: rng.below(reach) * unit - cell_steps,
  })
}

// A slow model of whether a point, in half steps, is inside a ring or on it. Unlike the program, it
// looks north from the point.
pub fn model_covers(ring: [Point], x: Int, y: Int) -> Bool {
  var is_inside = false
  for i, from in ring {
    to = ring[(i + 1) % ring.size]
    (x0, y0, x1, y1) = (2 * from.x - x, 2 * from.y - y, 2 * to.x - x, 2 * to.y - y)
    cross = x0 * y1 - y0 * x1
    if cross == 0 and x0 * x1 + y0 * y1 <= 0 { return true }
    if (x0 <= 0 < x1 and cross < 0) or (x1 <= 0 < x0 and cross > 0) { is_inside = not is_inside }
  }

  is_inside
}

// A slow model of the count, which asks of each cell whether some polygon covers its centre.
pub fn model_count(polygons: [List<Point>], marks: Marks, population: [People]) -> People {
  var total: People = 0
  for index, people in population {
    (x, y) = (50 * (index % marks.columns) + 25, 50 * (index / marks.columns) + 25)
    if not marks.cells[index] and polygons.any(ring => model_covers(ring, x, y)) { total += people }
  }

  total
}

// A population with a few crowded cells, and some empty ones.
pub fn settled(seed: Int, marks: Marks) -> List<People> {
  var rng = random.new(seed)
  marks.cells.map(
    _ => People.units(rng.below(4) * rng.below(if rng.chance(0.1) { 900_000 } else { 9000 }))
  )
}

// Writes an ESRI ASCII grid of cells that are listed from the south-west. `place` is the header's
// lines for its position and cell size.
pub fn grid_text(cells: [Text], columns: Int, place: Str, gap: Str = " ") -> Text {
  rows = cells.size / columns
  var text = "ncols {columns}\nnrows {rows}\n{place}\n"
  for row in reverse 0..rows {
    text.add("{cells[row * columns..(row + 1) * columns].join(gap)}\n")
  }

  text
}
