// Sample marks, rings and populations for tests, and slow models to compare the program with.
import random
import ./frame { Frame, read_measure }
import ./geometry { Point, Polygons, cell_steps }
import ./lattice { Lattice }
import ./limits { Limits }
import ./marks { Marks }
import ./people { People }
import ./raster { Span }

// Reads a picture, with north at the top and # for a marked cell.
pub fn drawn(picture: Str) -> Marks {
  lines = picture.lines().reversed()
  var cells = List<Bool>()
  for line in lines {
    for byte in line.bytes { cells.push(byte == '#') }
  }

  Marks { columns: lines[0].size, rows: lines.size, cells }
}

// Marks the cells that pass a test of their column and row.
pub fn shaped(columns: Int, rows: Int, is_marked: fn(F64, F64) -> Bool) -> Marks {
  cells = List.filled_by(columns * rows, i => is_marked(F64(i % columns), F64(i / columns)))
  Marks { columns, rows, cells }
}

// The marks' place on the map. By default the cells are 3 arc-seconds wide.
pub fn frame_of(
  marks: Marks,
  west: Str = "120.399583333333",
  south: Str = "14.299583333333",
  cell_size: Str = "0.000833333333",
) -> Frame {
  [some(x), some(y), some(size)] =
    [west, south, cell_size].map(word => read_measure(word)) else panic("those aren't numbers")
  Frame { columns: marks.columns, rows: marks.rows, west: x, south: y, cell_size: size }
}

// Marks cells at random, from a few specks to nearly all, on a grid of up to `side` each way.
pub fn scattered(seed: Int, side: Int) -> Marks {
  var rng = random.new(seed)
  columns = rng.between(1, side)
  rows = rng.between(1, side)
  share = 0.1 + 0.8 * rng.float()
  Marks { columns, rows, cells: List.filled_by(columns * rows, _ => rng.chance(share)) }
}

// Makes a ring from corners that are counted in whole cells.
pub fn in_cells(corners: [(Int, Int)]) -> List<Point> {
  corners.map(((x, y)) => Point { x: x * cell_steps, y: y * cell_steps })
}

// A rectangle between these of the grid's lines.
pub fn block(west: Int, south: Int, east: Int, north: Int) -> List<Point> {
  in_cells([(west, south), (east, south), (east, north), (west, north)])
}

// A block in the grid's southern row.
pub fn strip(west: Int, east: Int) -> List<Point> { block(west, 0, east, 1) }

// A ring of 3 to 8 corners anywhere on or near a grid of 6 by 6 cells. It may cross itself.
pub fn wild_ring(edit rng: random.Rng) -> List<Point> {
  // Whole cells often put a centre right on an edge.
  unit = if rng.chance(0.5) { cell_steps } else { 1 }
  reach = 8 * cell_steps / unit
  List.filled_by(rng.between(3, 8), _ => Point {
    x: rng.below(reach) * unit - cell_steps,
    y: rng.below(reach) * unit - cell_steps,
  })
}

// Such a ring on another lattice. Its units are so few that corners often stand at cells' centres.
pub fn wild_ring_on_lattice(edit rng: random.Rng) -> (List<Point>, Lattice) {
  (cell, step) = (rng.between(1, 6), rng.between(1, 7))
  ring = List.filled_by(rng.between(3, 8), _ => Point {
    x: rng.between(-1, 7 * cell / step + 1),
    y: rng.between(-1, 7 * cell / step + 1),
  })

  (ring, Lattice { west: rng.between(-3, 3), south: rng.between(-3, 3), step, cell })
}

// The ring's corners in the lattice's unit, from the grid's south-west corner.
pub fn in_units(ring: [Point], lattice: Lattice) -> List<Point> {
  ring.map(point => Point {
    x: Int(lattice.west + lattice.step * point.x),
    y: Int(lattice.south + lattice.step * point.y),
  })
}

// A slow model of whether a point, in half steps, is inside a ring or on it. Unlike the program, it
// looks north from the point.
pub fn model_covers(ring: [Point], x: Int, y: Int) -> Bool {
  var is_inside = false
  for i, from in ring {
    to = ring[(i + 1) % ring.size]
    (x0, y0, x1, y1) = (2 * from.x - x, 2 * from.y - y, 2 * to.x - x, 2 * to.y - y)
    cross = x0 * y1 - y0 * x1
    if cross == 0 and x0 * x1 + y0 * y1 <= 0 { return true }
    if (x0 <= 0 < x1 and cross < 0) or (x1 <= 0 < x0 and cross > 0) { is_inside = not is_inside }
  }

  is_inside
}

// `cell` is a cell's width, in the unit of the ring's corners.
pub fn model_covers_centre(ring: [Point], column: Int, row: Int, cell: Int = cell_steps) -> Bool {
  model_covers(ring, (2 * column + 1) * cell, (2 * row + 1) * cell)
}

// Whether some polygon covers the centre of the cell with this index.
pub fn model_warns(polygons: Polygons, marks: Marks, index: Int) -> Bool {
  polygons.any(ring => model_covers_centre(ring, index % marks.columns, index / marks.columns))
}

// A slow model of the count, which asks of each cell whether some polygon covers its centre.
pub fn model_count(polygons: Polygons, marks: Marks, population: [People]) -> People {
  var total: People = 0
  for index, people in population {
    if not marks.cells[index] and model_warns(polygons, marks, index) { total += people }
  }

  total
}

// A population with a few crowded cells, and some empty ones.
pub fn settled(seed: Int, marks: Marks) -> List<People> {
  var rng = random.new(seed)
  marks.cells.map(
    _ => People.units(rng.below(4) * rng.below(if rng.chance(0.1) { 900_000 } else { 9000 }))
  )
}

// Writes an ESRI ASCII grid of cells that are listed from the south-west. `place` is the header's
// lines for its position and cell size.
pub fn grid_text(cells: [Text], columns: Int, place: Str, gap: Str = " ") -> Text {
  rows = cells.size / columns
  var text = "ncols {columns}\nnrows {rows}\n{place}\n"
  for row in reverse 0..rows {
    text.add("{cells[row * columns..(row + 1) * columns].join(gap)}\n")
  }

  text
}

// In the picture, a digit is an unmarked cell with that many people, and a mark has `at_risk`.
pub fn peopled(picture: Str, at_risk: People) -> List<People> {
  picture.lines().reversed().join("").bytes.map(byte => {
    if byte == '#' { at_risk } else { People.units(1000 * (byte.to_digit(10) else 0)) }
  })
}

// The outlines of a few rectangles, which cross and lie within each other, and then some noise.
pub fn walled(seed: Int, side: Int) -> Marks {
  var rng = random.new(seed)
  (columns, rows) = (rng.between(3, side), rng.between(3, side))
  var cells = List.filled(columns * rows, false)
  for _ in 0..rng.between(1, 5) {
    (west, south) = (rng.below(columns / 2), rng.below(rows / 2))
    (east, north) = (rng.between(columns / 2, columns - 1), rng.between(rows / 2, rows - 1))
    for y in south..=north {
      for x in west..=east {
        if x == west or x == east or y == south or y == north { cells[y * columns + x] = true }
      }
    }
  }

  noise = 0.1 * rng.float()
  Marks { columns, rows, cells: cells.map(is_marked => is_marked != rng.chance(noise)) }
}

// A slow model of the cells that can be reached from one, through those that are `open`.
pub fn model_flood(marks: Marks, start: Int, by_corners: Bool, open: fn(Int) -> Bool) -> List<Int> {
  var reached = Set<Int>(), waiting: List<Int> = [start]
  while waiting.pop() is some(index) {
    if reached.has(index) or not open(index) { continue }
    reached.add(index)
    for step in 0..9 {
      (x, y) = (index % marks.columns + step % 3 - 1, index / marks.columns + step / 3 - 1)
      if (by_corners or step % 2 == 1) and 0 <= x < marks.columns and 0 <= y < marks.rows {
        waiting.push(y * marks.columns + x)
      }
    }
  }

  reached.keys().sorted()
}

// The indexes of each patch's cells, or of each group of unmarked ones.
pub fn model_groups(marks: Marks, is_marked: Bool) -> List<List<Int>> {
  var found = List<List<Int>>()
  for index, cell in marks.cells {
    if cell == is_marked and not found.any(group => group.has(index)) {
      found.push(model_flood(marks, index, is_marked, i => marks.cells[i] == is_marked))
    }
  }

  found
}

fn has_edge_cell(cells: [Int], marks: Marks) -> Bool {
  cells.any(
    i => [0, marks.columns - 1].has(i % marks.columns) or [0, marks.rows - 1].has(i / marks.columns)
  )
}

pub fn model_interiors(marks: Marks) -> List<List<Int>> {
  model_groups(marks, false).filter(group => not has_edge_cell(group, marks))
}

// Of the patches that bar an interior's way to the grid's edge, the nearest leaves it least room.
pub fn model_large_interiors(marks: Marks, population: [People]) -> List<List<Int>> {
  patches = model_groups(marks, true).map(patch => Set.of(patch))
  model_interiors(marks).filter(interior => {
    var least_room = Int.max_value(), at_risk = 0
    for patch in patches {
      room = model_flood(marks, interior[0], false, i => not patch.has(i))
      if not has_edge_cell(room, marks) and room.size < least_room {
        least_room = room.size
        at_risk = patch.keys().sum(i => population[i].units)
      }
    }

    people = interior.sum(i => population[i].units)
    people > 0 and 10 * people >= at_risk
  })
}

pub fn indexes_of(spans: [Span], marks: Marks) -> List<Int> {
  spans.flat_map(
    span => List.filled_by(span.end - span.start, i => span.row * marks.columns + span.start + i)
  )
}

// Limits that are often tight for a small grid. One of the two on the whole may be left out.
pub fn tight_limits(seed: Int) -> Limits {
  var rng = random.stream(seed, 1)
  kind = rng.below(3)
  Limits(
    rng.between(3, 16),
    total: if kind == 0 { none } else { rng.between(4, 40) },
    polygons: if kind == 1 { none } else { rng.between(1, 6) },
  )
}

pub fn model_fits(outline: Polygons, limits: Limits) -> Bool {
  outline.flat_map(ring => ring).size <= (limits.total else Int.max_value())
    and outline.size <= (limits.polygons else Int.max_value())
}
