import random
import ./advisory { Advisory }
import ./census { Census }
import ./checks { check_keeps_to_grid }
import ./coasts { Settlement, broken_shore, coast }
import ./drawings { advise, count_in }
import ./frame { Measure }
import ./geometry { edges_of, ring_area, turn }
import ./legacy
import ./limits { Limits }
import ./people { People }
import ./samples { drawn, frame_of, peopled, scattered, settled, shaped, tight_limits, walled }

// Short coordinates may be far apart or close, and on the grid's lines, its centres or neither.
fn wild_frame(seed: Int, marks: Marks) -> Frame {
  var rng = random.stream(seed, 2)
  origins = ["120", "-0.005", "120.399583333333", "-7.00000000000000000001", "500000.25"]
  sizes = ["0.000833333333", "0.01", "0.03", "0.125", "1", "92.7", "0.00083333333333333339"]
  frame_of(marks, origins[rng.below(5)], origins[rng.below(5)], sizes[rng.below(7)])
}

fn wild_limits(seed: Int) -> Limits {
  var rng = random.stream(seed, 3)
  limits = if rng.chance(0.3) { tight_limits(seed) } else { Limits(rng.between(3, 30)) }
  Limits { ..limits, decimals: rng.below(if rng.chance(0.5) { 4 } else { 9 }) }
}

test "a shortened old outline passes, and its polygons stay convex with no more corners" (
  seed: Int,
) {
  marks = each(scattered(seed, 10), walled(seed, 12))
  (frame, limits) = (wild_frame(seed, marks), wild_limits(seed))
  expect Advisory.draw(marks, frame, limits, settled(seed, marks)).verdicts.convex is :passed(_)

  usual = legacy.fitted_outlines(legacy.trace(marks), limits)
  short = old_outline(usual, frame, limits.decimals).rings
  expect short.size == usual.size
  for i, ring in short {
    expect ring.size <= usual[i].size
    for at, point in ring {
      expect turn(point, ring[(at + 1) % ring.size], ring[(at + 2) % ring.size]) > 0
    }
  }
}

test "a shortened old outline passes with the smallest cells and the largest" {
  cell_size = each("1e-20", "0.00000000123", "1000.00000000000000000001", "999999999.123456789")
  (corners, decimals) = (each(3, 8), each(0, 8))
  marks = drawn("......\n.#..#.\n.####.\n......")
  frame = frame_of(marks, "-999999999.12345678901234567891", "-2e-20", cell_size)
  advisory = Advisory.draw(marks, frame, Limits(corners, decimals: decimals), List.filled(24, 1))
  expect advisory.verdicts.convex is :passed(_)
}

// A slow model of whether there's a short coordinate on each side of the marks, at most `slack`
// beyond the grid.
fn has_short_margin(marks: Marks, frame: Frame, decimals: Int, slack: Measure) -> Bool {
  unit = i128(10.pow(14)) * 10.pow(8 - decimals)
  marks.cells.size == List.filled_by(marks.cells.size, i => i).count(index => {
    sides = [
      (frame.west, index % marks.columns, marks.columns),
      (frame.south, index / marks.columns, marks.rows),
    ]
    not marks.cells[index] or sides.all(((origin, line, lines)) => {
      (start, end) = (origin + frame.cell_size * line, origin + frame.cell_size * (line + 1))
      start - start.floor_mod(unit) >= origin - slack
        and end + (-end).floor_mod(unit) <= origin + frame.cell_size * lines + slack
    })
  })
}

fn with_margin(marks: Marks, margin: Int) -> Marks {
  (columns, rows) = (marks.columns + 2 * margin, marks.rows + 2 * margin)
  cells = List.filled_by(columns * rows, i => {
    (x, y) = (i % columns - margin, i / columns - margin)
    0 <= x < marks.columns and 0 <= y < marks.rows and marks.cells[y * marks.columns + x]
  })

  Marks { columns, rows, cells }
}

test "from four corners up, the new outline passes exactly if it has room within half a cell" (
  seed: Int,
) {
  marks = with_margin(each(scattered(seed, 10), walled(seed, 12)), seed.floor_mod(4))
  (frame, limits) = (wild_frame(seed, marks), wild_limits(seed))
  advisory = Advisory.draw(marks, frame, limits, settled(seed, marks))
  (verdict, decimals) = (advisory.verdicts.bayed, limits.decimals else panic("there's a limit"))
  if limits.corners == 3 {
    expect verdict is :passed(_) | :failed(:too_many_corners) | :failed(:too_many_decimals)
  } else if has_short_margin(marks, frame, decimals, frame.cell_size / 2 - 1) {
    expect verdict is :passed(_)
  } else {
    expect verdict == :failed(:too_many_decimals)
  }

  // It only leaves the grid if it has to.
  if advisory.method == :bayed and has_short_margin(marks, frame, decimals, 0) {
    expect check_keeps_to_grid(advisory.outline, marks, :no_leeway)
  }
}

test "a new outline passes on a cropped grid of up to 20 degrees, at places under half a cell" (
  seed: Int,
) {
  var rng = random.new(seed)
  seconds = [1, 1, 3, 7, 30, 73][rng.below(6)]
  length = 20 * 3600 / seconds / [1, 3, 20, 150][rng.below(4)]
  (columns, rows) = if rng.chance(0.8) { (length, 2) } else { (2, length) }
  marks = shaped(columns, rows, (x, y) => x == 0.0 or y == 0.0)
  cell_size =
    frame_of(marks, cell_size: (F64(seconds) / 3600.0).to_fixed(rng.between(8, 18))).cell_size
  frame = Frame { ..wild_frame(seed, marks), cell_size }
  decimals = rng.between(if seconds > 72 { 2 } else if seconds > 7 { 3 } else { 4 }, 8)
  limits = Limits(rng.between(4, 8), decimals: decimals)
  expect Advisory.draw(marks, frame, limits, List.filled(2 * length, 1)).verdicts.bayed
    is :passed(_)
}

test "a cropped grid with short sides has room, however many short coordinates it spans" {
  marks = drawn(".#{".".repeat(498)}\n#{".".repeat(499)}\n{"#".repeat(500)}")
  frame = frame_of(marks, "120.00000001", "14", "0.00833333")
  advisory = Advisory.draw(marks, frame, Limits(20, decimals: 8), List.filled(1500, 1))
  expect advisory.verdicts.bayed is :passed(_) and advisory.outline.lattice != steps
  expect check_keeps_to_grid(advisory.outline, marks, :no_leeway)
}

test "on broken shores, four decimals warn at most a tenth more people by either method" {
  var old_total = 0, new_total = 0, short_old_total = 0, short_new_total = 0
  for seed in 0..12 {
    (cropped, _) = broken_shore(seed)
    marks = with_margin(cropped, 2)
    population = if seed % 2 == 0 {
      settled(seed, marks)
    } else {
      marks.cells.map(_ => People.units(10_000))
    }

    usual = advise(marks, population, Limits(20, total: 20)).verdicts
    short = advise(marks, population, Limits(20, total: 20, decimals: 4)).verdicts
    old_total += count_in(usual.convex)
    new_total += count_in(usual.bayed)
    short_old_total += count_in(short.convex)
    short_new_total += count_in(short.bayed)
  }

  expect 10 * short_old_total <= 11 * old_total and 10 * short_new_total <= 11 * new_total
}

test "large bays stay out of a shortened outline, even if nobody lives in them" {
  (settlement, decimals) = (each(Settlement.all), each(3, 4))
  for seed in 0..6 {
    island = coast(seed, 1, settlement)
    (marks, limits) = (island.marks, Limits(20, decimals: decimals))
    survey = Survey(marks, island.population)
    usual = fit.draw_to_fit(survey, :no_cuts, limits)
    short = new_outline(usual, survey, :no_cuts, frame_of(marks), limits)
    bay = Set.of(island.bays[0])
    in_bay = Census(marks, List.filled_by(marks.cells.size, i => People.units(Int(bay.has(i)))))
    expect short.lattice != steps
    expect 4 * in_bay.needlessly_warned(short.rings, short.lattice).units < bay.size
  }
}

test "a patch stays whole if its pieces would grow over the interior" {
  picture = "########\n########\n########\n##9999##\n########\n########"
  (marks, population) = (drawn(picture), peopled(picture, 1))
  frame = frame_of(marks, "0", "0", "0.5")
  wide = Advisory.draw(marks, frame, Limits(8, decimals: 1), population)
  expect wide.outline.rings.size == 2 and wide.verdicts.bayed == :passed(0)

  // Whole numbers are two cells apart, and the interior is one cell high.
  narrow = Advisory.draw(marks, frame, Limits(8, decimals: 0), population)
  expect narrow.outline.rings.size == 1 and narrow.verdicts.bayed == :passed(36)
}

fn expect_to_pass_with_no_decimals(seed: Int, cell_size: Str) {
  marks = with_margin(scattered(seed, 16), seed % 3)
  (frame, limits) = (frame_of(marks, "0", "0", cell_size), Limits(6, 7 + seed % 8, decimals: 0))
  expect Advisory.draw(marks, frame, limits, settled(seed, marks)).verdicts.bayed is :passed(_)
}

// These two are rare, and their seeds were found by a search.
test "a triangle that becomes a rectangle doesn't take the outline over its total" {
  (seed, cell_size) = each((98, "0.2"), (152, "0.2"), (262, "0.5"))
  expect_to_pass_with_no_decimals(seed, cell_size)
}

test "a polygon isn't kept if rounding takes it right past a cell" {
  expect_to_pass_with_no_decimals(287, "0.2")
}

// The grid starts at 120, 14, and has 10 people in each cell.
fn advise_evenly(marks: Marks, limits: Limits, cell_size: Str = "0.000833333333") -> Advisory {
  frame = frame_of(marks, "120", "14", cell_size)
  Advisory.draw(marks, frame, limits, List.filled(marks.cells.size, 10))
}

test "a shore that runs off both sides of the grid keeps its new outline" {
  (columns, cell_size, decimals) = each((100, "0.000833333333", 4), (1000, "0.00083333333", 8))
  stretch = 0.12 * F64(columns)
  marks = shaped(columns, 60, (x, y) => (y - 30.0 - 20.0 * (x / stretch).sin()).abs() < 4.0)
  usual = advise_evenly(marks, Limits(20), cell_size)
  short = advise_evenly(marks, Limits(20, decimals: decimals), cell_size)
  expect short.method == :bayed
  expect 4 * count_in(short.verdicts.bayed) <= 5 * count_in(usual.verdicts.bayed)
}

test "a shore's sharp tip in the grid's corner goes beyond both sides, and costs little" {
  marks = shaped(198, 44, (x, y) => (y - 22.0 - 20.0 * (x / 31.995 + 4.1501).sin()).abs() < 6.163)
  population = List.filled(marks.cells.size, People.units(10_000))
  usual = advise(marks, population, Limits(12))
  short = advise(marks, population, Limits(12, decimals: 8))
  expect 4 * count_in(short.verdicts.bayed) <= 5 * count_in(usual.verdicts.bayed)
}

test "a thin old polygon warns few more people when it's shortened" {
  band = shaped(64, 60, (x, y) => 10.0 <= y < 50.0 and 0.0 <= x - y < 5.0)
  wedge = shaped(400, 8, (x, y) => (y / 8.0 - x / 400.0).abs() * 8.0 < 4.0 * (x / 400.0))
  (marks, corners) = each((band, 3), (with_margin(wedge, 10), 4))
  (decimals, percent) = each((4, 125), (8, 110))
  usual = advise_evenly(marks, Limits(corners)).verdicts.convex
  short = advise_evenly(marks, Limits(corners, decimals: decimals)).verdicts.convex
  expect 100 * count_in(short) <= percent * count_in(usual)
}

// A band or a wedge, one to six cells wide, that runs from corner to corner or nearly.
fn sliver(seed: Int) -> Marks {
  var rng = random.new(seed)
  (columns, rows) = (rng.between(4, 120), rng.between(4, 60))
  (width, taper) = (1.0 + 5.0 * rng.float(), if rng.chance(0.5) { 0.0 } else { rng.float() })
  (angle, is_mirrored) = (F64(rows).atan2(F64(columns)) + 0.05 * rng.float(), rng.chance(0.5))
  shaped(columns, rows, (x, row) => {
    y = if is_mirrored { F64(rows - 1) - row } else { row }
    2.0 * (y * angle.cos() - x * angle.sin()).abs() < width * (1.0 - taper * x / F64(columns))
  })
}

// A ring's area and the length of its boundary, along the grid's lines. Both are in cells.
fn measured(ring: [Point], lattice: Lattice) -> (F64, F64) {
  scale = F64(lattice.step) / F64(lattice.cell)
  edges = edges_of(ring)
  length = edges.sum(edge => (edge.to.x - edge.from.x).abs() + (edge.to.y - edge.from.y).abs())
  (ring_area(ring) / 2.0 * scale * scale, F64(length) * scale)
}

test "no old polygon gains more ground than a border that's two last places wide" (seed: Int) {
  marks = each(sliver(seed), scattered(seed, 10))
  (frame, limits) = (wild_frame(seed, marks), Limits(each(3, 4, 5, 12)))
  usual = legacy.fitted_outlines(legacy.trace(marks), limits)
  for decimals in 0..=8 {
    short = old_outline(usual, frame, decimals)

    // Corners needn't move to the very nearest short coordinates, if those are tiny beside a cell.
    border = 2.0 * max(10.0.powi(22 - decimals) / F64(frame.cell_size), 0.001)
    for i, ring in usual {
      (area, length) = measured(ring, steps)
      expect measured(short.rings[i], short.lattice).0 <= area + border * (length + 4.0 * border)
    }
  }
}

// Each village is a square, given by its south-west cell and its side.
fn villages(grid_side: Int, squares: [(Int, Int, Int)]) -> Marks {
  shaped(grid_side, grid_side, (x, y) => squares.any(((west, south, side)) => {
    F64(west) <= x < F64(west + side) and F64(south) <= y < F64(south + side)
  }))
}

test "the gap between two joined villages isn't filled" {
  marks = villages(400, [(220, 210, 10), (310, 130, 10)])
  advisory = advise_evenly(marks, Limits(20, polygons: 1, decimals: each(4..=8)))
  expect advisory.verdicts.bayed is :passed(people) and people <= 500
}

test "the gaps between three joined villages aren't filled" {
  marks = villages(100, [(30, 20, 2), (60, 30, 3), (60, 40, 10)])
  advisory = advise_evenly(marks, Limits(12, polygons: 1, decimals: 4))
  expect advisory.verdicts.bayed is :passed(people) and people <= 660
}

// A neck is hardest to keep where it runs corner to corner, so most villages have a corner on one
// of the grid's diagonals.
fn scattered_villages(seed: Int) -> Marks {
  var rng = random.new(seed)
  squares = List.filled_by(rng.between(2, 5), _ => {
    (x, side) = (rng.between(10, 70), rng.between(1, 10))
    y = if rng.chance(0.2) { rng.between(10, 70) } else if rng.chance(0.5) { x } else { 80 - x }
    (x - side * rng.below(2), y - side * rng.below(2), side)
  })

  villages(80, squares)
}

test "joined villages gain no more than a narrow border, whoever lives between them" (seed: Int) {
  marks = scattered_villages(seed)
  survey = Survey(marks, List.filled(marks.cells.size, People.units(each(0, 10_000))))
  limits = Limits(12 + seed.floor_mod(29), polygons: 1)
  usual = fit.draw_to_fit(survey, :no_cuts, limits)
  (area, length) = measured(usual[0], steps)
  for decimals in 4..=8 {
    frame = frame_of(marks, "120", "14")
    short = new_outline(usual, survey, :no_cuts, frame, Limits { ..limits, decimals })
    border = if decimals == 4 { 0.25 } else { 0.05 }
    expect measured(short.rings[0], short.lattice).0 <= area + border * length
  }
}
