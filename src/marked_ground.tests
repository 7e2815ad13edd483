import ./samples { block, in_cells }

// The grid's south-western cell is marked.
fn one_cell() -> MarkedGround {
  MarkedGround([Span { row: 0, start: 0, end: 1 }], span => span.bounds())
}

test "an edge cuts marked ground by passing through it, and not by running along its side" {
  cell = block(0, 0, 1, 1)
  expect one_cell().is_cut_by(Edge { from: cell[0], to: cell[2] })
  expect not one_cell().is_cut_by(edge_at(cell, each(0..4)))
}

test "a corner may be dropped only if no marked ground goes with it" {
  [a, b, c, d] = block(0, 0, 2, 2) else panic("a block has four corners")
  expect one_cell().allows_drop(b, c, d) and not one_cell().allows_drop(d, a, b)
}

test "an edge may move outward, or inward as far as the marked ground" {
  [a, b, c, d] = block(-1, 0, 2, 1) else panic("a block has four corners")
  east = each(0, 1, 3)
  moved = in_cells([(east, 0), (east, 1)])
  expect one_cell().allows_moves([a, b, c, d], moved[0], moved[1]) == (east >= 1)
}
