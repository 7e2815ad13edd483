import ./legacy { Legacy }
import ./marks { Cell }
import ./people { People }
import ./samples { block, drawn }

const grid = Frame { columns: 3, rows: 2, west: 0, south: 0, cell_size: 25 }

// The second patch is traced as this block of cells, so both methods draw it.
fn advisory_with_block(west: Int, south: Int, east: Int, north: Int) -> Advisory {
  Legacy.trace.answer_next([block(0, 0, 1, 1), block(west, south, east, north)])

  Advisory.draw(drawn("..#\n#.."), grid, Limits(4), [0, 0, 0, 0, 0, 0])
}

test "a polygon that ends at the grid's sides isn't beyond it" {
  expect geojson(advisory_with_block(0, 0, 3, 2)).contains(`"reaches_beyond_grid":false`)
}

test "the reader is told of a polygon that's beyond any side of the grid" {
  (west, south, east, north) = each((-1, 1, 3, 2), (2, -1, 3, 2), (2, 1, 4, 2), (2, 1, 3, 3))
  advisory = advisory_with_block(west, south, east, north)
  expect geojson(advisory).contains(`"reaches_beyond_grid":true`)
  expect summary(advisory).ends_with("anyone who lives there isn't counted")
}

test "each fault is named, and a cell by its place in the file" {
  expect fault_text(:too_many_corners, grid) == "a polygon has too many corners"
  expect fault_text(:crosses_itself, grid) == "a polygon crosses itself"
  expect fault_text(:beyond_grid, grid) == "a polygon goes beyond the grid"
  expect fault_text(:too_many_in_all, grid) == "the advisory has too many corners"
  expect fault_text(:too_many_polygons, grid) == "the advisory has too many polygons"
  expect fault_text(:too_many_decimals, grid) == "a corner has too many decimals"
  expect fault_text(:leaves_out(Cell { column: 2, row: 1 }), grid) == "row 1, column 3 is left out"
}

// Counts are proved up to the text that they're printed as.
test "a count is printed in full" (units: u32) {
  count = People.units(Int(units) * each(1, 1000, 1_000_000))
  printed = people_text(count)
  expect People.read(printed) == count
  expect verdict_json(:passed(count), grid).finish() == `{"needlessly_warned":` + printed + `}`
  expect verdict_text(:passed(count), grid).replace(",", "") == "{printed} needlessly warned"
}
