import ./cover
import ./crossing
import ./legacy
import ./outward
import ./people { People }
import ./samples { block, drawn, model_count, peopled, scattered, settled }

fn joined(picture: Str) -> List<Point> {
  marks = drawn(picture)
  [one, other] = legacy.trace(marks) else panic("there are two patches")
  join(one, other, Census(marks, peopled(picture, 1)))
}

test "the neck crosses where the fewest people live, even if that's further" {
  picture = """
    ##99##
    ##99##
    ##99##
    #0000#
    #0000#
    #0000#
    """
  ring = joined(picture)

  // The crowd starts at step 75, and a neck is two steps wide on each side.
  for y in 78..=150 { expect not holds(ring, Point { x: 75, y }) }
  expect cover.first_left_out([ring], drawn(picture)) is none
}

test "patches that are joined one by one make a simple ring on the grid that holds them all" (
  seed: Int,
) {
  marks = scattered(seed, 16)
  census = Census(marks, settled(seed, marks))
  rings = legacy.trace(marks).map(trace => outward.open_pinches(trace))
  var whole = rings.first() else return
  for ring in rings[1..] {
    whole = join(whole, ring, census)
    expect crossing.check_is_simple(whole) and whole.all(point => census.grid().has(point))
  }

  expect cover.first_left_out([whole], marks) is none
}

test "rings that touch at a corner are joined there, and a ring within another adds nothing" {
  marks = drawn("###.\n###.\n###.\n...#")
  population = List.filled(16, People.units(1000))
  large = block(0, 1, 3, 4)
  small = each(block(3, 0, 4, 1), block(1, 2, 2, 3))
  ring = join(small, large, Census(marks, population))
  expect model_count([ring], marks, population) == 0
  expect (small + large).all(point => holds(ring, point))
}
