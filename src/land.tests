import ./samples {
  drawn, indexes_of, model_groups, model_interiors, model_large_interiors, peopled, scattered,
  settled, walled,
}

// For each land, its number of cells and whether it has holes.
fn land_in(picture: Str, at_risk: People) -> List<(Int, Bool)> {
  cuts = cuts_for_large_interiors(drawn(picture), peopled(picture, at_risk))
  :at_holes_of(lands) = cuts else return []
  lands.map(land => (land.cells.sum(span => span.end - span.start), land.holes.size > 0))
}

test "an interior is large from exactly a tenth of its patch's people" {
  expect land_in("###\n#4#\n###", 5) == [(8, true)]
  expect land_in("###\n#4#\n###", 5.001).is_empty()
}

test "an interior where nobody lives isn't large, even in an empty patch" {
  expect land_in("###\n#0#\n###", 0).is_empty() and land_in("###\n#1#\n###", 0) == [(8, true)]
}

test "each interior is judged alone, and one that isn't large is part of the land" {
  expect land_in("#####\n#7#7#\n#####", 10).is_empty()
  expect land_in("#####\n#7#6#\n#####", 5) == [(14, true)]
}

test "a patch within an interior is land of its own only if that interior is large" {
  picture = """
    #######
    #90000#
    #0###0#
    #0#8#0#
    #0###0#
    #00000#
    #######
    """
  expect land_in(picture, 3.75) == [(24, true), (8, true)]
  expect land_in(picture, 10) == [(48, true)]
}

test "the land is the marks and the interiors that a slow model doesn't find large" (seed: Int) {
  marks = each(scattered(seed, 12), walled(seed, 16))
  population = settled(seed, marks)
  large = model_large_interiors(marks, population)
  cuts = cuts_for_large_interiors(marks, population)
  if large.is_empty() {
    expect cuts == :no_cuts
    return
  }

  var filled = copy marks
  for interior in model_interiors(marks).filter(interior => not large.has(interior)) {
    for index in interior { filled.cells[index] = true }
  }

  :at_holes_of(lands) = cuts else panic("a large interior was missed")
  expect lands.map(land => indexes_of(land.cells, marks)) == model_groups(filled, true)
  for land in lands {
    var alone = Marks { ..marks, cells: List.filled(marks.cells.size, false) }
    groups.mark(edit alone, land.cells)
    expect land.holes.map(hole => indexes_of(hole, marks)[0])
      == model_interiors(alone).map(hole => hole[0])
    expect land.holes.all(hole => large.has(indexes_of(hole, marks)))
  }
}

test "the most people that a grid can hold don't overflow" {
  most = People.units(Int.max_value())
  expect is_large(most, 0) and not is_large(1, most)
}
