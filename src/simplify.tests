import math { tau }
import random
import ./advisory { Advisory }
import ./coasts { Coast, Settlement, coast }
import ./cover
import ./crossing
import ./drawings { advise }
import ./geometry { cell_steps, edge_at, turn }
import ./legacy
import ./limits { Limits }
import ./marks { Marks }
import ./people { People }
import ./samples { drawn, in_cells, model_covers_centre, model_warns, scattered, settled, shaped }

// In the picture, a digit is an unmarked cell with that many hundred people.
fn outline_of(picture: Str, limit: CornerLimit) -> List<Point> {
  var population = List<People>()
  for line in picture.lines().reversed() {
    for byte in line.bytes {
      population.push(People.units((byte.to_digit(10) else 0) * 100_000))
    }
  }

  marks = drawn(picture)
  simplified_ring(legacy.trace(marks)[0], limit, Census(marks, population))
}

test "a trace that's within the limit is kept as it is" {
  expect outline_of("#.#\n###", 8)
    == in_cells([(0, 0), (3, 0), (3, 2), (2, 2), (2, 1), (1, 1), (1, 2), (0, 2)])
}

test "notches are filled before a large bay, even one where nobody lives" {
  picture = """
    ##.....##
    ##.....##
    9#.....##
    ##.....#9
    #########
    ####9####
    """
  ring = outline_of(picture, 8)
  expect ring.size == 8
  for column in 3..6 {
    for row in 3..6 { expect not model_covers_centre(ring, column, row) }
  }
}

test "of two like inlets, the one with fewer people is filled" {
  ring = outline_of("##1##9##\n##1##9##\n##1##9##\n########", 8)
  expect model_covers_centre(ring, 2, 2) and not model_covers_centre(ring, 5, 2)

  mirrored = outline_of("##9##1##\n##9##1##\n##9##1##\n########", 8)
  expect model_covers_centre(mirrored, 5, 2) and not model_covers_centre(mirrored, 2, 2)
}

test "a spiral is closed without crossing itself" {
  picture = """
    #########
    ........#
    #######.#
    #.....#.#
    #.###.#.#
    #.#...#.#
    #.#####.#
    #.......#
    #########
    """
  limit = each(4..=22)
  ring = outline_of(picture, limit)
  expect ring.size <= limit and crossing.check_is_simple(ring)
  expect cover.first_left_out([ring], drawn(picture)) is none
}

test "a rectangle can't be brought down to three corners" { expect outline_of("##", 3).size == 4 }

fn expect_sound_outlines(marks: Marks, census: Census, limit: CornerLimit) {
  expect_sound(
    legacy.trace(marks).map(trace => simplified_ring(trace, limit, census)),
    marks,
    limit,
  )
  expect_sound(
    legacy.trace(marks).map(trace => simplified_patch(trace, limit, census)),
    marks,
    limit,
  )
}

fn expect_sound(rings: Polygons, marks: Marks, limit: CornerLimit) {
  for ring in rings {
    expect ring.size <= limit and crossing.check_is_simple(ring)
    expect ring.all(
      point => 0 <= point.x <= cell_steps * marks.columns
        and 0 <= point.y <= cell_steps * marks.rows
    )
    expect List.filled_by(ring.size, i => turn(ring[0], ring[i], edge_at(ring, i).to)).sum() > 0
  }

  expect cover.first_left_out(rings, marks) is none
}

// The program would survive a failure here, by falling back, so only this test would show one.
test "outlines are simple, counterclockwise, on the grid, within the limit and hold their cells" (
  seed: Int,
  extra: u8,
) {
  marks = scattered(seed, 24)
  expect_sound_outlines(marks, Census(marks, settled(seed, marks)), 4 + Int(extra) % 20)
}

test "every grid of three by four cells gets sound outlines" {
  for bits in 0..1 << 12 {
    marks = Marks { columns: 4, rows: 3, cells: List.filled_by(12, i => ((bits >> i) & 1) == 1) }
    expect_sound_outlines(marks, Census(marks, settled(bits, marks)), 4 + bits % 3)
  }
}

test "a round island, which has no bay to gain from, does as well as with the old module" {
  cells = List.filled_by(900, i => (2 * (i % 30) - 29).pow(2) + (2 * (i / 30) - 29).pow(2) < 700)
  marks = Marks { columns: 30, rows: 30, cells }
  census = Census(marks, List.filled(900, 1))
  trace = legacy.trace(marks)[0]
  limit = each(8, 12, 16, 20)
  expect census.needlessly_warned([simplified_ring(trace, limit, census)])
    <= census.needlessly_warned([legacy.convex_outline(trace, limit)])
}

// Each patch's polygon, whether or not it would be published.
fn Coast.simplified(self, limit: CornerLimit) -> Polygons {
  census = Census(@marks, @population)
  legacy.trace(@marks).map(trace => simplified_patch(trace, limit, census))
}

fn Coast.advisory(self, limit: CornerLimit) -> Advisory {
  advise(@marks, @population, Limits(limit))
}

fn warned_cells(bay: [Int], island: Coast, outline: Polygons) -> Int {
  bay.count(index => model_warns(outline, island.marks, index))
}

fn keeps_its_bays(island: Coast, outline: Polygons) -> Bool {
  island.bays.all(bay => 4 * warned_cells(bay, island, outline) < bay.size)
}

test "over three quarters of each large bay is kept, with 12 corners and 8 more for each" {
  (bays, settlement) = (each(1, 2), each(Settlement.all))
  for seed in 0..12 {
    island = coast(seed, bays, settlement)
    expect keeps_its_bays(island, island.simplified(12 + 8 * bays))
  }
}

test "a bay where people live is kept in what's published" {
  (bays, settlement) = (each(1, 2), each(Settlement.even, Settlement.towns))
  for seed in 0..12 {
    island = coast(seed, bays, settlement)
    expect keeps_its_bays(island, island.advisory(12 + 8 * bays).outline.rings)
  }
}

test "bays are kept on a grid that's cropped to its marks, or nearly" {
  (bays, settlement, margin) = (each(1, 2), each(Settlement.even, Settlement.towns), each(0, 1))
  for seed in 0..12 {
    island = coast(seed, bays, settlement).with_margin(margin)
    expect keeps_its_bays(island, island.advisory(12 + 8 * bays).outline.rings)
  }
}

test "from four corners up, the new outline passes however narrow the margin is" {
  (limit, margin) = (each(4..=8), each(0, 1, 3))
  for seed in 0..4 {
    island = coast(seed, 1, :even).with_margin(margin)
    expect island.advisory(limit).verdicts.bayed is :passed(_)
  }
}

test "a margin of a cell or two costs hardly more than none" {
  limit = each(5, 6, 8, 12)
  [cropped, narrow] = [0, each(1, 2)].map(margin => {
    var people: People = 0
    for seed in 0..12 {
      island = coast(seed, 1, :even).with_margin(margin)
      people += Census(island.marks, island.population).needlessly_warned(island.simplified(limit))
    }

    people.units
  }) else panic("there are two")

  expect 100 * narrow <= 101 * cropped
}

// A smooth, round island with 10 people in every cell, and a round bay whose centre is this far
// east and north of its own. The cells at the bay's shore and mouth don't count as part of it.
fn round_island(radius: Int, margin: Int, bay_radius: F64, east: F64, north: F64) -> Coast {
  (side, centre) = (2 * (radius + margin), F64(radius + margin))
  marks = shaped(side, side, (x, y) => {
    (x - centre).hypot(y - centre) < F64(radius)
      and (x - centre - east).hypot(y - centre - north) >= bay_radius
  })

  bay = shaped(side, side, (x, y) => {
    (x - centre).hypot(y - centre) < F64(radius - 3)
      and (x - centre - east).hypot(y - centre - north) < bay_radius - 2.0
  })

  cells = List.filled_by(side * side, i => i).filter(i => bay.cells[i])
  Coast { marks, population: List.filled(side * side, 10), bays: [cells] }
}

test "a wide bay on a large island is kept" {
  (east, north, most) = each((140.0, 140.0, 24_720), (180.0, 0.0, 32_580))
  island = round_island(200, 10, 30.0, east, north)
  advisory = island.advisory(20)
  expect keeps_its_bays(island, advisory.outline.rings)
  expect advisory.verdicts.bayed is :passed(count) and count.units <= 1000 * most
}

// The search is greedy, so now and then each outline that it finds with the bay warns more people.
test "nearly every bay that's a seventh as wide as its island is kept, whichever way it faces" {
  var lost = 0
  for seed in 0..40 {
    var rng = random.new(seed)
    (radius, margin, heading) = (rng.between(60, 240), rng.below(12), tau * rng.float())
    bay_radius = F64(radius) / 7.0
    out = F64(radius) - 0.7 * bay_radius * rng.float()
    island = round_island(radius, margin, bay_radius, out * heading.cos(), out * heading.sin())
    advisory = island.advisory(20)
    if not keeps_its_bays(island, advisory.outline.rings) { lost += 1 }
  }

  expect lost <= 1
}

// The corners that an empty bay takes are missed on the rest of the shore.
test "an empty bay is given up if keeping it would warn more people than the old outline" {
  island = coast(0, 1, :open_water)
  advisory = island.advisory(20)
  expect advisory.method == :convex and advisory.verdicts.bayed is :passed(_)
  expect not keeps_its_bays(island, advisory.outline.rings)
}

// The fallback would hide a worse search, so these are its results before the fallback, added up
// over 24 coasts with wide margins. Lower the numbers when the search improves.
test "on coasts, the new outline warns no more people or bay cells than its recorded results" {
  (limit, most_people, most_cells) = each(
    (6, 157_197, 5971),
    (8, 125_933, 3919),
    (12, 70_686, 1499),
    (16, 54_286, 552),
    (24, 42_575, 77),
  )
  var people: People = 0, cells = 0
  for seed in 0..24 {
    island = coast(seed, 1 + seed / 12, Settlement.all[seed % 4]).with_margin(50)
    :passed(count) =
      island.advisory(limit).verdicts.bayed else panic("the new outline failed a check")
    people += count
    outline = island.simplified(limit)
    cells += island.bays.sum(bay => warned_cells(bay, island, outline))
  }

  expect people <= People.units(1000 * most_people) and cells <= most_cells
}
