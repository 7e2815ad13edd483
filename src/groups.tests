import ./samples { drawn, indexes_of, model_groups, model_interiors, scattered }

test "marks that only share corners close an interior" {
  marks = drawn(".#.\n#.#\n.#.")
  expect patches(marks).size == 1 and interiors(marks) == [[Span { row: 1, start: 1, end: 2 }]]
}

test "a bay that opens on the grid's edge isn't an interior" {
  picture = each("#.#\n#.#\n###", "###\n#.#\n#.#", "###\n..#\n###", "###\n#..\n###")
  expect interiors(drawn(picture)).is_empty()
}

test "the groups are those that a flood finds" (seed: Int) {
  marks = scattered(seed, 14)
  expect patches(marks).map(group => indexes_of(group, marks)) == model_groups(marks, true)
  expect interiors(marks).map(group => indexes_of(group, marks)) == model_interiors(marks)
}
