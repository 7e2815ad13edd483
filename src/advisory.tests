import ./checks { Fault }
import ./drawings { advise }
import ./geometry { Bounds, Point, Polygons }
import ./lattice { Lattice }
import ./legacy { Legacy }
import ./marks { Cell, grid_bounds }
import ./samples {
  drawn, frame_of, in_cells, model_count, model_covers_centre, scattered, settled, strip,
}

fn drafts_of(convex: Polygons, bayed: Polygons) -> Drafts {
  Drafts { convex: Outline { rings: convex }, bayed: Outline { rings: bayed }, unshortened: convex }
}

// The marked cell is the middle one of three.
fn choose_between(convex: List<Point>, bayed: List<Point>) -> Advisory {
  marks = drawn(".#.")
  Advisory.choose(
    drafts_of([convex], [bayed]),
    marks,
    frame_of(marks),
    Limits(5),
    Census(marks, [10, 500, 10.001]),
  )
}

test "the new outline is published if it warns fewer people needlessly, or as many" {
  bayed = each(strip(1, 2), in_cells([(0, 0), (1, 0), (2, 0), (2, 1), (0, 1)]))
  advisory = choose_between(strip(0, 2), bayed)
  expect advisory.method == :bayed and advisory.outline.rings == [bayed]
}

test "the old outline is published if the new one warns even slightly more" {
  advisory = choose_between(strip(0, 2), strip(1, 3))
  expect advisory.method == :convex and advisory.outline.rings == [strip(0, 2)]
  expect advisory.verdicts == Verdicts { convex: :passed(10), bayed: :passed(10.001) }
}

fn expect_fallback(bayed: List<Point>, fault: Fault) {
  advisory = choose_between(strip(0, 3), bayed)
  expect advisory.method == :convex and advisory.outline.rings == [strip(0, 3)]
  expect advisory.verdicts.bayed == :failed(fault)
}

test "the old outline is published if the new one fails any check" {
  expect_fallback(in_cells([(1, -1), (2, -1), (2, 0), (2, 1), (1, 1), (1, 0)]), :too_many_corners)
  expect_fallback(in_cells([(1, 0), (2, 0), (2, 2), (3, 1), (1, 1)]), :crosses_itself)
  expect_fallback(strip(0, 1), :leaves_out(Cell { column: 1, row: 0 }))
}

test "a new outline fails if it goes one step beyond any side of the grid" {
  grid = grid_bounds(3, 1)
  beyond = each(
    Bounds { ..grid, west: -1 },
    Bounds { ..grid, south: -1 },
    Bounds { ..grid, east: 76 },
    Bounds { ..grid, north: 26 },
  )
  expect_fallback(beyond.corners(), :beyond_grid)
}

test "with a limit on decimals, a new outline only fails from half a cell beyond the grid" {
  (grid, out) = (Bounds { west: 0, south: 0, east: 300, north: 100 }, each(1, 49, 50))
  beyond = each(
    Bounds { ..grid, west: -out },
    Bounds { ..grid, south: -out },
    Bounds { ..grid, east: 300 + out },
    Bounds { ..grid, north: 100 + out },
  )
  lattice = Lattice { west: 0, south: 0, step: 1, cell: 100 }
  bayed = Outline { rings: [beyond.corners()], lattice }
  marks = drawn(".#.")
  (frame, census) = (frame_of(marks, "120", "14", "1"), Census(marks, [1, 7, 1]))
  expect judge(:bayed, bayed, marks, frame, Limits(4, decimals: 2), census)
    == if out < 50 { :passed(2) } else { :failed(:beyond_grid) }
}

// The marked cells are the two at the ends, and the old outline is one polygon around both.
fn verdict_on(bayed: Polygons, limits: Limits) -> Verdict {
  marks = drawn("#.#")
  drafts = drafts_of([strip(0, 3)], bayed)
  advisory = Advisory.choose(
    drafts,
    marks,
    frame_of(marks, "120", "-1", "1"),
    limits,
    Census(marks, [1, 7, 1]),
  )
  expect advisory.outline.rings
    == if advisory.verdicts.bayed is :passed(_) { bayed } else { [strip(0, 3)] }
  advisory.verdicts.bayed
}

test "an outline that doesn't fit fails, for its corners first and after the other checks" {
  apart = [strip(0, 1), strip(2, 3)]
  expect verdict_on(apart, Limits(4, total: 8, polygons: 2)) == :passed(0)
  expect verdict_on(apart, Limits(4, total: 7, polygons: 1)) == :failed(:too_many_in_all)
  expect verdict_on(apart, Limits(4, total: 8, polygons: 1)) == :failed(:too_many_polygons)
  expect verdict_on(apart, Limits(4, polygons: 1)) == :failed(:too_many_polygons)
  expect verdict_on([strip(0, 1), strip(2, 4)], Limits(4, total: 7)) == :failed(:beyond_grid)
}

test "a corner with too many decimals fails, after every other check" {
  long = [Bounds { west: 0, south: 0, east: 26, north: 25 }.corners(), strip(2, 3)]
  expect verdict_on(long, Limits(4, decimals: 2)) == :passed(0)
  expect verdict_on(long, Limits(4, decimals: 1)) == :failed(:too_many_decimals)
  expect verdict_on(long, Limits(4, polygons: 1, decimals: 1)) == :failed(:too_many_polygons)
}

test "a corner that two polygons share counts in each" {
  expect verdict_on([strip(0, 1), strip(1, 3)], Limits(4, total: 7)) == :failed(:too_many_in_all)
}

test "the old outline may go beyond the grid" {
  expect choose_between(strip(-1, 2), strip(0, 3)).outline.rings == [strip(-1, 2)]
}

test "a wrong outline from the C module is never published" {
  marks = drawn(".#.")
  Legacy.convex_outline.answer_next(strip(0, 1))
  expect advise(marks, [0, 0, 0], Limits(4)).outline.rings == [strip(1, 2)]
}

test "the old outline is the C module's answer, whatever that is" {
  Legacy.convex_outline.answer_next(strip(1, 3))
  advisory = advise(drawn(".#."), [10, 500, 7], Limits(4))
  expect advisory.verdicts == Verdicts { convex: :passed(7), bayed: :passed(0) }
}

test "nothing is published if the C module's tracing misses a patch" {
  marks = drawn("#.#")
  Legacy.trace.answer_next([strip(0, 1)])
  expect advise(marks, [0, 0, 0], Limits(4)) fails NothingSafe { .. }
}

test "any marks get an advisory, which is no worse than the old module's" (seed: Int, extra: u8) {
  marks = scattered(seed, 16)
  population = settled(seed, marks)
  limit = 3 + Int(extra) % 12
  advisory = advise(marks, population, Limits(limit))

  convex = legacy.trace(marks).map(trace => legacy.convex_outline(trace, limit))
  old_count = model_count(convex, marks, population)
  count = model_count(advisory.outline.rings, marks, population)
  expect advisory.verdicts.convex == :passed(old_count)
  expect count <= old_count
  if limit > 3 { expect advisory.verdicts.bayed is :passed(_) }
  if advisory.method == :bayed { expect advisory.verdicts.bayed == :passed(count) }
}

// The cells beyond the grid that the polygons warn. None reaches four of the grid's lengths away.
fn cells_warned_beyond(outline: Polygons, marks: Marks) -> Int {
  margin = 4 * max(marks.columns, marks.rows)
  var count = 0
  for row in -margin..marks.rows + margin {
    for column in -margin..marks.columns + margin {
      if 0 <= column < marks.columns and 0 <= row < marks.rows { continue }
      if outline.any(ring => model_covers_centre(ring, column, row)) { count += 1 }
    }
  }

  count
}

test "an advisory is no worse than the old module's if crowds live all around the grid" (
  seed: Int,
  extra: u8,
) {
  marks = scattered(seed, 8)
  population = settled(seed, marks)
  limit = 3 + Int(extra) % 6
  published = advise(marks, population, Limits(limit)).outline.rings
  convex = legacy.convex_outlines(legacy.trace(marks), limit)
  [count, old_count] = [published, convex].map(outline => {
    model_count(outline, marks, population)
      + People.units(1_000_000 * cells_warned_beyond(outline, marks))
  }) else panic("there are two")

  expect count <= old_count
}

// The old outline is the last resort, and the new one often can't come down to three corners.
test "the old outline passes its checks on every grid of three by four cells" {
  limit = each(3, 4)
  for bits in 0..1 << 12 {
    marks = Marks { columns: 4, rows: 3, cells: List.filled_by(12, i => ((bits >> i) & 1) == 1) }
    expect advise(marks, settled(bits, marks), Limits(limit)).verdicts.convex is :passed(_)
  }
}

test "an islet in a bay has its own polygon until the bay is filled" {
  marks = drawn("#.#.#\n#...#\n#####")
  population = List.filled(15, People.units(1000))
  expect advise(marks, population, Limits(8)).outline.rings.size == 2
  expect advise(marks, population, Limits(4)).outline.rings.size == 1
}
