import ./cover
import ./crossing
import ./cut
import ./groups
import ./marks { Marks }
import ./outward
import ./samples { drawn, scattered, settled }

test "each rung is simple, on the grid, within the limit and holds its patch" (
  seed: Int,
  extra: u8,
) {
  marks = scattered(seed, 16)
  (census, limit) = (Census(marks, settled(seed, marks)), 4 + Int(extra) % 20)
  for patch in groups.patches(marks) {
    var alone = Marks { ..marks, cells: marks.cells.map(_ => false) }
    groups.mark(edit alone, patch)
    ladder = around(outward.open_pinches(cut.trace(patch)), limit, census)
    expect ladder[0].ring.size <= 4
    for at, rung in ladder {
      expect rung.ring.size <= limit and crossing.check_is_simple(rung.ring)
      expect rung.ring.all(point => census.grid().has(point))
      expect cover.first_left_out([rung.ring], alone) is none
      if at > 0 {
        expect rung.ring.size > ladder[at - 1].ring.size and rung.cost < ladder[at - 1].cost
      }
    }
  }
}

fn sizes(picture: Str) -> List<Int> {
  marks = drawn(picture)
  around(legacy.trace(marks)[0], 20, Census(marks, marks.cells.map(_ => 10)))
    .map(rung => rung.ring.size)
}

test "a square has a triangle if there's room for one on the grid" {
  expect sizes("##\n##") == [4]
  expect sizes("...\n.#.\n...") == [3, 4]
}
