import ./geometry { ring_area }
import ./samples { drawn, in_cells, indexes_of, model_covers_centre, scattered, walled }

test "a rectangular ring is cut into two Ls" {
  expect trace_pieces(groups.patches(drawn(".####\n.#..#\n.####\n....."))[0], :east_west) == [
    in_cells([(1, 1), (5, 1), (5, 2), (2, 2), (2, 3), (1, 3)]),
    in_cells([(4, 2), (5, 2), (5, 4), (1, 4), (1, 3), (4, 3)]),
  ]
}

test "a ring of cells that only share corners is cut at two of those" {
  expect pieces(drawn(".#.\n#.#\n.#.")).map(piece => piece.size) == [2, 2]
}

test "a cut stops at the first shore that it reaches" {
  expect pieces(drawn("#.###.#\n#.#.#.#\n#.###.#\n#..#..#\n#######")).size == 2
}

test "each hole makes one more piece at most, and the pieces hold just the patch's cells" (
  seed: Int,
) {
  marks = each(scattered(seed, 14), walled(seed, 18))
  direction = each(Direction.all)
  for patch in groups.patches(marks) {
    rings = trace_pieces(patch, direction)
    expect rings.size <= 1 + groups.interiors(Crop(patch).marks).size

    expect rings.all(ring => ring_area(ring) > 0.0)

    cells = Set.of(indexes_of(patch, marks))
    for index in 0..marks.cells.size {
      (column, row) = (index % marks.columns, index / marks.columns)
      expect rings.count(ring => model_covers_centre(ring, column, row)) == Int(cells.has(index))
    }
  }
}
