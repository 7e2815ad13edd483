// Cuts land that has holes into pieces that have none, and traces them with the C module.
import ./geometry { Point, Polygons, cell_steps }
import ./groups { Group }
import ./legacy
import ./marks { Marks }
import ./raster { Span }

// Each hole is cut due west from its westmost point, and due east from its eastmost, as far as the
// next hole or the shore. The cuts that lead west never meet those that lead east, so each hole
// makes one more piece at most, and no piece is left with a hole.
//
// The western cut is at the north end of the hole's side, and the eastern at the south end. So a
// rectangular ring becomes two Ls, which need fewer corners than two Cs.
fn pieces(land: Marks) -> List<Group> {
  var cut_above = Set<(Int, Int)>(), cut_below = Set<(Int, Int)>()
  for hole in groups.interiors(land) {
    west = hole.min_by(span => (span.start, -span.row)) else panic("a hole has cells")
    east = hole.min_by(span => (-span.end, span.row)) else panic("a hole has cells")
    cut_above.add((west.row, west.start))
    cut_below.add((east.row, east.end))
  }

  groups.join(groups.spans_of(land, true), (lower, upper) => {
    is_west_cut = upper.end > lower.end and cut_above.has((lower.row, lower.end))
    is_east_cut = lower.start < upper.start and cut_below.has((upper.row, upper.start))
    not is_west_cut and not is_east_cut
  })
}

// Which way the cuts run. A piece that runs along a row of holes needs corners for them all.
pub type Direction = east_west | north_south

// The outer boundary of each of the land's pieces.
pub fn trace_pieces(land: Group, direction: Direction) -> Polygons {
  crop = Crop(land)
  rings = match direction {
    :east_west => pieces(crop.marks).map(piece => trace(piece))
    :north_south => pieces(transposed(crop.marks)).map(piece => transposed_ring(trace(piece)))
  }

  rings.map(ring => crop.on_grid(ring))
}

fn transposed(marks: Marks) -> Marks {
  var cells = List<Bool>()
  cells.reserve(marks.cells.size)
  for column in 0..marks.columns {
    for row in 0..marks.rows { cells.push(marks.cells[row * marks.columns + column]) }
  }

  Marks { columns: marks.rows, rows: marks.columns, cells }
}

// A mirror image runs the other way around, so it's reversed to stay counterclockwise.
fn transposed_ring(ring: [Point]) -> List<Point> {
  ring.reversed().map(point => Point { x: point.y, y: point.x })
}

// The group's outer boundary. The C module doesn't trace a patch within another unless it's alone.
pub fn trace(group: Group) -> List<Point> {
  crop = Crop(group)
  [ring] = legacy.trace(crop.marks) else panic("a group is one patch")
  crop.on_grid(ring)
}

// One group, on a grid that's just large enough for it, from this column and row.
type Crop { marks: Marks, west: Int, south: Int }

fn Crop.new(group: Group) -> Crop {
  var west = group[0].start, east = group[0].end
  for span in group {
    west = min(west, span.start)
    east = max(east, span.end)
  }

  south = group[0].row
  (columns, rows) = (east - west, group[group.size - 1].row + 1 - south)
  var marks = Marks { columns, rows, cells: List.filled(columns * rows, false) }
  groups.mark(edit marks, group.map(span => Span {
    row: span.row - south,
    start: span.start - west,
    end: span.end - west,
  }))

  Crop { marks, west, south }
}

fn Crop.on_grid(self, ring: [Point]) -> List<Point> {
  ring.map(point => Point { x: point.x + @west * cell_steps, y: point.y + @south * cell_steps })
}
