import ./cover
import ./crossing
import ./geometry { turn }
import ./legacy
import ./marks { Marks }
import ./people { People }
import ./samples { drawn, in_cells, model_covers, scattered, settled }

// In the picture, a digit is an unmarked cell with that many hundred people.
fn outline_of(picture: Str, limit: CornerLimit) -> List<Point> {
  var population = List<People>()
  for line in picture.lines().reversed() {
    for byte in line.bytes {
      population.push(People.units((byte.to_digit(10) else 0) * 100_000))
    }
  }

  marks = drawn(picture)
  bayed_outline(legacy.trace(marks)[0], limit, Census(marks, population))
}

fn warns(ring: [Point], column: Int, row: Int) -> Bool {
  model_covers(ring, 50 * column + 25, 50 * row + 25)
}

test "a trace that's within the limit is kept as it is" {
  expect outline_of("#.#\n###", 8)
    == in_cells([(0, 0), (3, 0), (3, 2), (2, 2), (2, 1), (1, 1), (1, 2), (0, 2)])
}

test "notches are filled before a large bay, even one where nobody lives" {
  picture = """
    ##.....##
    ##.....##
    9#.....##
    ##.....#9
    #########
    ####9####
    """
  ring = outline_of(picture, 8)
  expect ring.size == 8
  for column in 3..6 {
    for row in 3..6 { expect not warns(ring, column, row) }
  }
}

test "of two like inlets, the one with fewer people is filled" {
  ring = outline_of("##1##9##\n##1##9##\n##1##9##\n########", 8)
  expect warns(ring, 2, 2) and not warns(ring, 5, 2)

  mirrored = outline_of("##9##1##\n##9##1##\n##9##1##\n########", 8)
  expect warns(mirrored, 5, 2) and not warns(mirrored, 2, 2)
}

test "a spiral is closed without crossing itself" {
  picture = """
    #########
    ........#
    #######.#
    #.....#.#
    #.###.#.#
    #.#...#.#
    #.#####.#
    #.......#
    #########
    """
  limit = each(4..=22)
  ring = outline_of(picture, limit)
  expect ring.size <= limit and crossing.is_simple(ring)
  expect cover.first_left_out([ring], drawn(picture)) is none
}

test "a rectangle can't be brought down to three corners" { expect outline_of("##", 3).size == 4 }

fn expect_sound_outlines(marks: Marks, census: Census, limit: CornerLimit) {
  rings = legacy.trace(marks).map(trace => bayed_outline(trace, limit, census))
  for ring in rings {
    expect ring.size <= limit and crossing.is_simple(ring)
    expect List.filled_by(ring.size, i => turn(ring[0], ring[i], edge_at(ring, i).to)).sum() > 0
  }

  expect cover.first_left_out(rings, marks) is none
}

// The program would survive a failure here, by falling back, so only this test would show one.
test "outlines are simple, counterclockwise, within the limit and hold their cells" (
  seed: Int,
  extra: u8,
) {
  marks = scattered(seed, 24)
  expect_sound_outlines(marks, Census(marks, settled(seed, marks)), 4 + Int(extra) % 20)
}

test "so is the outline of every grid of three by four cells" {
  for bits in 0..1 << 12 {
    marks = Marks { columns: 4, rows: 3, cells: List.filled_by(12, i => ((bits >> i) & 1) == 1) }
    expect_sound_outlines(marks, Census(marks, settled(bits, marks)), 4 + bits % 3)
  }
}

test "a round island, which has no bay to gain from, does as well as with the old module" {
  cells = List.filled_by(900, i => (2 * (i % 30) - 29).pow(2) + (2 * (i / 30) - 29).pow(2) < 700)
  marks = Marks { columns: 30, rows: 30, cells }
  census = Census(marks, List.filled(900, 1))
  trace = legacy.trace(marks)[0]
  limit = each(8, 12, 16, 20)
  expect census.needlessly_warned([bayed_outline(trace, limit, census)])
    <= census.needlessly_warned([legacy.convex_outline(trace, limit)])
}

// A small patch once grew into this pentagon, and got no further.
test "a pentagon that has outgrown its patch can still lose a corner" {
  corners =
    [(646, 371), (915, 640), (657, 1061), (325, 1051), (308, 601)].map(((x, y)) => Point { x, y })
  stretches = List.filled_by(5, i => Stretch {
    a: corners[i],
    b: corners[(i + 1) % 5],
    c: corners[(i + 2) % 5],
    d: corners[(i + 3) % 5],
  })

  reach = reach_around(Bounds { west: 550, south: 525, east: 825, north: 750 })
  expect stretches.any(stretch => stretch.join(reach) is not none)
}
