import ./cover
import ./crossing
import ./geometry { ring_area }
import ./legacy
import ./people { People }
import ./samples { block, drawn, model_count, scattered, settled }
import ./simplify { simplified_ring }

test "tightened polygons keep their corners and cells, and stay simple and on the grid" (
  seed: Int,
  extra: u8,
) {
  marks = scattered(seed, 8)
  census = Census(marks, settled(seed, marks))
  loose = legacy.trace(marks).map(trace => simplified_ring(trace, 3 + Int(extra) % 10, census))
  if loose.is_empty() { return }

  tight = tightened(loose, marks, census)
  expect tight.map(ring => ring.size) == loose.map(ring => ring.size)
  expect cover.first_left_out(tight, marks) is none
  for ring in tight {
    expect crossing.check_is_simple(ring) and ring_area(ring) > 0.0
    expect ring.all(point => census.grid().has(point))
  }
}

test "a loose square closes in on a slanting strip" {
  marks = drawn("......\n....#.\n...#..\n..#...\n.#....\n......")
  population = List.filled(36, People.units(1000))
  loose = block(0, 0, 6, 6)
  tight = tightened([loose], marks, Census(marks, population))

  // The square warns 32. Six centres are on the sides of any convex polygon around the strip.
  expect model_count(tight, marks, population) <= 8
  expect cover.first_left_out(tight, marks) is none
}

test "an outline that has nothing to lose isn't moved" {
  marks = drawn(".....\n.#.#.\n.###.\n.....")
  traces = legacy.trace(marks)
  expect tightened(traces, marks, Census(marks, List.filled(20, 10))) == traces
}
