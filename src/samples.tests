// Ways for tests to write marks and rings.
import random
import ./geometry { Point, cell_steps }
import ./marks { Marks }

// Reads a picture, with north at the top and # for a marked cell.
pub fn drawn(picture: Str) -> Marks {
  lines = picture.lines().reversed()
  var cells = List<Bool>()
  for line in lines {
    for byte in line.bytes { cells.push(byte == '#') }
  }

  Marks { columns: lines[0].size, rows: lines.size, cells }
}

// Marks cells at random, from a few specks to nearly all, on a grid of up to `side` each way.
pub fn scattered(seed: Int, side: Int) -> Marks {
  var rng = random.new(seed)
  columns = rng.between(1, side)
  rows = rng.between(1, side)
  share = 0.1 + 0.8 * rng.float()
  Marks { columns, rows, cells: List.filled_by(columns * rows, _ => rng.chance(share)) }
}

// Makes a ring from corners that are counted in whole cells.
pub fn in_cells(corners: [(Int, Int)]) -> List<Point> {
  corners.map(((x, y)) => Point { x: x * cell_steps, y: y * cell_steps })
}
