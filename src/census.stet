// Counts the people whom a warning reaches needlessly: those who live outside the marked cells.
part proofs/census

import ./geometry { Bounds, Edge, Polygons, boundary }
import ./lattice { Lattice, steps }
import ./marks { Cell, Marks, Side, cell_at, grid_bounds }
import ./people { People }
import ./raster { covers_centre, covers_centre_at }

// A cell's people are warned if its centre is in some polygon or on its edge.
pub spec fn is_warned(polygons: Polygons, lattice: Lattice, cell: Cell) -> Bool {
  any ring in polygons { covers_centre(boundary(ring), lattice, cell) }
}

// What the count means, in thousandths of a person: each unmarked cell that's warned counts once.
pub spec fn needless_count(
  polygons: Polygons,
  lattice: Lattice,
  marks: Marks,
  population: [People],
) -> Int {
  range_list(0, marks.cells.size)
    .sum(i => if 0 <= i < marks.cells.size and is_warned(polygons, lattice, cell_at(marks, i)) {
      unmarked_people(marks, population, i)
    } else {
      0
    })
}

// The count misses nobody, whoever lives beyond the grid, since no cell there is warned.
pub spec fn warns_only_the_grid(polygons: Polygons, lattice: Lattice, marks: Marks) -> Bool {
  every ring in polygons {
    every column: Int {
      every row: Int {
        if covers_centre_at(boundary(ring), lattice, column, row) {
          0 <= column < marks.columns and 0 <= row < marks.rows
        }
      }
    }
  }
}

pub spec fn unmarked_people(marks: Marks, population: [People], index: Int) -> Int {
  if marks.cells.get(index) == false and population.get(index) is some(people) {
    people.units
  } else {
    0
  }
}

pub type Census {
  pub readonly marks: ProofOnly<Marks>,
  pub readonly population: ProofOnly<List<People>>,
  columns: Side,
  rows: Side,
  // For each cell, the people in the unmarked cells up to and including it.
  running_totals: List<People>,
}
  claim @columns == @marks.columns and @rows == @marks.rows
  claim @running_totals.size == @marks.cells.size
  claim every i, total in @running_totals {
    total.units == people_before(@marks, @population, i + 1)
  }

pub fn Census.new(marks: Marks, take population: List<People>) -> Census {
  require population.size == marks.cells.size
  claim result.marks == marks and result.population == old population

  spec given = population
  var total: People = 0
  for index, edit people in population {
    invariant total.units == people_before(marks, given, index)

    if not marks.cells[index] { total += people }
    people = total
  }

  Census {
    marks: proof_only(marks),
    population: proof_only(given),
    columns: marks.columns,
    rows: marks.rows,
    running_totals: population,
  }
}

// The ground where people can be counted.
pub fn Census.grid(self) -> Bounds { grid_bounds(@columns, @rows) }

fn Census.total_before(self, index: Int) -> People {
  claim result.units == people_before(@marks, @population, index)

  if index == 0 { 0 } else { @running_totals[index - 1] }
}

// The people in one cell, or nobody if it's marked.
pub fn Census.unmarked_in(self, index: Int) -> People {
  @running_totals[index] - @total_before(index)
}

// Counts the people in unmarked cells whose centres are in a polygon or on its edge. Someone who is
// in several polygons counts once.
pub fn Census.needlessly_warned(self, polygons: Polygons, lattice: Lattice = steps) -> People {
  claim result.units == needless_count(polygons, lattice, @marks, @population)

  @people_in(@warned_ranges(polygons, lattice))
}

// The warned cells, as ranges of their indexes, which may overlap.
fn Census.warned_ranges(self, polygons: Polygons, lattice: Lattice) -> List<(Int, Int)> {
  claim are_on_grid(result, @marks)
  claim every i in 0..@marks.cells.size {
    is_in(result, i) == is_warned(polygons, lattice, cell_at(@marks, i))
  }

  var ranges = List<(Int, Int)>()
  for at, ring in polygons {
    // The ranges have just the cells that the polygons so far warn.
    invariant every i in 0..@marks.cells.size {
      is_in(ranges, i) == is_warned(polygons[..at], lattice, cell_at(@marks, i))
    }

    spec earlier = ranges
    spans = raster.spans(ring, @columns, @rows, lattice)
    for done, span in spans {
      invariant are_on_grid(ranges, @marks)
      invariant every i in 0..@marks.cells.size {
        is_in(ranges, i)
          == (is_in(earlier, i) or spans[..done].any(each => each.has(cell_at(@marks, i))))
      }

      ranges.push((span.row * @columns + span.start, span.row * @columns + span.end))
    }
  }

  ranges
}

fn Census.people_in(self, take ranges: List<(Int, Int)>) -> People {
  proved require are_on_grid(ranges, @marks)
  claim result.units == people_among(old ranges, @marks, @population, @marks.cells.size)

  ranges.sort()
  var total: People = 0, counted_to = 0
  for at, (start, end) in ranges {
    invariant total.units == people_among(old ranges, @marks, @population, counted_to)
    invariant every (_, done) in ranges[..at] { done <= counted_to }

    if end <= counted_to { continue }
    proof gap_adds_nobody(old ranges, @marks, @population, counted_to, max(start, counted_to))
    proof run_adds_everybody(old ranges, @marks, @population, max(start, counted_to), end)
    total += @total_before(end) - @total_before(max(start, counted_to))
    counted_to = end
  }

  proof gap_adds_nobody(old ranges, @marks, @population, counted_to, @marks.cells.size)
  total
}

// Estimates the people in unmarked cells due west of an edge, as if each cell's were spread evenly
// across it. It's negative for an edge that runs south, so that adding up a counterclockwise ring's
// edges gives the people inside.
pub fn Census.west_of(self, edge: Edge) -> F64 {
  var units = 0.0
  raster.each_crossing(edge, @rows, (row, numerator, denominator) => {
    // Nobody is known to live beyond the grid.
    across = (F64(numerator) / F64(denominator) + 0.5).clamp(0.0, F64(@columns))
    column = across.to_int_clamped(0, @columns - 1)
    index = row * @columns + column
    before = @total_before(index)
    units += F64((before - @total_before(row * @columns)).units)
      + (across - F64(column)) * F64((@running_totals[index] - before).units)
  })

  (if edge.from.y < edge.to.y { units } else { -units }) / 1000.0
}
