import ./people { People }
import ./samples { drawn, in_cells }

fn price_per_cell(picture: Str, ring: [Point], population: List<People>) -> F64 {
  marks = drawn(picture)
  bounds = Bounds {
    west: 0,
    south: 0,
    east: marks.columns * cell_steps,
    north: marks.rows * cell_steps,
  }

  area_price(ring, bounds, Census(marks, population)) * F64(2 * 25 * 25)
}

fn bay() -> List<Point> {
  in_cells([(0, 0), (4, 0), (4, 2), (3, 2), (3, 1), (1, 1), (1, 2), (0, 2)])
}

test "a cell's area costs as much as the average cell around the patch has people" {
  expect (price_per_cell("#..#\n####", bay(), [9, 9, 9, 9, 9, 100, 50, 9]) - 75.0).abs() < 1e-9
}

test "area still costs a little where nobody lives" {
  expect (price_per_cell("#..#\n####", bay(), [9, 9, 9, 9, 9, 0, 0, 9]) - 0.001).abs() < 1e-12
}

test "people in a lake that the ring already holds don't raise the price" {
  ring = in_cells([(0, 0), (4, 0), (4, 1), (3, 1), (3, 3), (0, 3)])
  population: List<People> = [0, 0, 0, 0, 0, 5000, 0, 10, 0, 0, 0, 30]
  expect (price_per_cell("###.\n#.#.\n####", ring, population) - 20.0).abs() < 1e-9
}
