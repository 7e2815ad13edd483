import ./drawings { advise, outcome, usual_outline }
import ./groups
import ./limits { Limits }
import ./people { People }
import ./samples {
  block, drawn, model_count, model_large_interiors, model_warns, scattered, settled, walled,
}

test "a patch stays whole if there are too few corners to spare anyone" {
  expect outcome("###\n#9#\n###", Limits(6)) == (2, 0)
  expect outcome("###\n#9#\n###", Limits(4)) == (1, 9)
}

test "an interior that isn't large is warned, though the patch is cut through it" {
  expect outcome("#######\n#1#9#1#\n#######", Limits(20)) == (2, 2)
}

test "a ring within a ring is cut too, whether or not the ground between them is kept out" {
  picture = """
    #######
    #X0000#
    #0###0#
    #0#9#0#
    #0###0#
    #00000#
    #######
    """
  expect outcome(picture.replace("X", "3"), Limits(8)) == (4, 0)
  expect outcome(picture.replace("X", "2"), Limits(8)) == (2, 2)
}

test "a cut is undone if a neighbour's polygon warns the same people" {
  marks = drawn("###.###\n#.#.#.#\n###.###")
  census = Census(marks, List.filled(21, 10))
  drawings = groups.patches(marks)
    .map(patch => Drawing { whole: cut.trace(patch), pieces: cut.trace_pieces(patch, :east_west) })
  neighbour = Drawing { whole: block(1, 1, 2, 4), pieces: none }
  expect keep_useful_cuts(drawings + [neighbour], marks, census)
    == [drawings[0].whole] + drawings[1].polygons() + [neighbour.whole]
}

test "cuts pass the checks, take a polygon for each large interior at most, and warn fewer" (
  seed: Int,
  extra: u8,
) {
  marks = each(scattered(seed, 14), walled(seed, 18))
  population = settled(seed, marks)
  limit = 4 + Int(extra) % 16
  outline = usual_outline(marks, population, limit)
  count = model_count(outline, marks, population)
  expect advise(marks, population, Limits(limit)).verdicts.bayed == :passed(count)

  large = model_large_interiors(marks, population).size
  expect outline.size <= groups.patches(marks).size + large
  uncut = draw_each(Survey(marks, population), :no_cuts, limit)
  expect outline == uncut or (large > 0 and count < model_count(uncut, marks, population))
}

test "with corners enough, no large interior's people are warned" (seed: Int) {
  marks = each(scattered(seed, 14), walled(seed, 18))
  population = settled(seed, marks)
  outline = usual_outline(marks, population, 1000)
  for index in model_large_interiors(marks, population).flat_map(cells => cells) {
    expect population[index] == 0 or not model_warns(outline, marks, index)
  }
}

test "a chain of round interiors is kept out, whichever way it runs" {
  runs_east = each(true, false)
  (columns, rows) = if runs_east { (120, 20) } else { (20, 120) }
  cells = List.filled_by(
    2400,
    i => (2 * (i % columns % 20) - 19).pow(2) + (2 * (i / columns % 20) - 19).pow(2) > 300,
  )
  marks = Marks { columns, rows, cells }
  population = List.filled(2400, People.units(1000))
  warned = model_count(usual_outline(marks, population, 20), marks, population)
  expect 4 * warned.units < 1000 * cells.count(is_marked => not is_marked)
}

// A third of the radius is nearly the smallest interior that's large. A shore that's under a cell
// wide has gaps, and so no interior.
test "at 20 corners, over three quarters of a round island's interior stays unwarned" {
  diameter = each(13, 16, 17, 20, 26, 50, 120)
  inland = min(each(0.33, 0.6, 0.85), 1.0 - 2.4 / F64(diameter))
  side = diameter + each(0, 1, 2, 3, 40)
  distances = List.filled_by(side * side, i => {
    (east, north) = (2 * (i % side) + 1 - side, 2 * (i / side) + 1 - side)  // in half cells
    F64(east * east + north * north).sqrt() / F64(diameter)
  })

  marks = Marks { columns: side, rows: side, cells: distances.map(out => inland <= out < 1.0) }
  outline = advise(marks, List.filled(side * side, 10), Limits(20)).outline.rings

  var interior = 0, warned = 0
  for index, distance in distances {
    if distance >= inland { continue }
    interior += 1
    if model_warns(outline, marks, index) { warned += 1 }
  }

  expect outline.size == 2 and 4 * warned < interior
}
