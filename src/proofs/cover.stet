part of cover

proof fn product_is_small(factor: Int, value: Int, bound: Int) {
  require -bound < value < bound
  claim (factor * value).abs() <= factor.abs() * (bound - 1)
}

// Seen from a place within the cell, the centre is less than half a cell away along each axis.
proof fn place_within_is_cut(edge: Edge, at: Place, cell: Cell) {
  require is_within(edge, at, cell)
  claim cuts(edge, cell)

  prove reaches_column(edge, cell.column) and reaches_row(edge, cell.row)

  (run, rise) = (edge.to.x - edge.from.x, edge.to.y - edge.from.y)
  east = raster.centre(cell.column) * at.whole - 2 * (edge.from.x * at.whole + run * at.part)
  north = raster.centre(cell.row) * at.whole - 2 * (edge.from.y * at.whole + rise * at.part)

  // So the centre's offset from the edge is made of those two short distances.
  prove offset(edge, cell) * at.whole == run * north - rise * east
  product_is_small(run, north, cell_steps * at.whole)
  product_is_small(rise, east, cell_steps * at.whole)
}

proof fn ray_tests_agree(edge: Edge, cell: Cell) {
  claim passes_east(edge, cell) == crosses_ray(edge, cell)
  claim if passes_east(edge, cell) { reaches_row(edge, cell.row) }
}

proof fn nearby_edges_decide(edges: [Edge], nearby: [Edge], cell: Cell) {
  require nearby == edges.filter(edge => reaches_row(edge, cell.row))
  require nearby.count(edge => passes_east(edge, cell)) % 2 == 1
  require every edge in nearby { not cuts(edge, cell) }
  claim encloses(edges, cell)

  prove every edge in edges {
    crosses_ray(edge, cell) == (reaches_row(edge, cell.row) and passes_east(edge, cell))
  } by {
    ray_tests_agree(edge, cell)
  }

  prove edges.count(edge => crosses_ray(edge, cell))
    == nearby.count(edge => passes_east(edge, cell))
  prove every edge in edges { not cuts(edge, cell) }
  prove every edge in edges {
    every at: Place {
      if is_within(edge, at, cell) { cuts(edge, cell) }
    }
  } by {
    cut_covers_every_place(edge, cell)
  }
}

proof fn cut_covers_every_place(edge: Edge, cell: Cell) {
  claim every at: Place {
    if is_within(edge, at, cell) { cuts(edge, cell) }
  } by {
    place_within_is_cut(edge, at, cell)
  }
}
