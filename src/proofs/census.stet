part of census

spec fn people_before(marks: Marks, population: [People], end: Int) -> Int {
  range_list(0, end).sum(i => unmarked_people(marks, population, i))
}

spec fn is_in(ranges: [(Int, Int)], index: Int) -> Bool {
  any (start, end) in ranges { start <= index < end }
}

spec fn are_on_grid(ranges: [(Int, Int)], marks: Marks) -> Bool {
  every (start, end) in ranges { 0 <= start <= end <= marks.cells.size }
}

// The people in the unmarked cells before `end` that are in any of the ranges.
spec fn people_among(ranges: [(Int, Int)], marks: Marks, population: [People], end: Int) -> Int {
  range_list(0, end)
    .sum(i => if is_in(ranges, i) { unmarked_people(marks, population, i) } else { 0 })
}

proof fn span_is_a_range(span: raster.Span, marks: Marks) {
  require span.row < marks.rows, 0 <= span.start <= span.end <= marks.columns

  spec first = span.row * marks.columns
  claim 0 <= first and first + span.end <= marks.cells.size
  claim every i in 0..marks.cells.size {
    span.has(cell_at(marks, i)) == (first + span.start <= i < first + span.end)
  } by {
    scaling_keeps_order(span.row, cell_at(marks, i).row, marks.columns)
  }
}

proof fn gap_adds_nobody(
  ranges: [(Int, Int)],
  marks: Marks,
  population: [People],
  from: Int,
  to: Int,
) {
  require 0 <= from <= to, every i in from..to { not is_in(ranges, i) }
  claim people_among(ranges, marks, population, to) == people_among(ranges, marks, population, from)
  decreases to - from

  if from < to { gap_adds_nobody(ranges, marks, population, from, to - 1) }
}

proof fn run_adds_everybody(
  ranges: [(Int, Int)],
  marks: Marks,
  population: [People],
  from: Int,
  to: Int,
) {
  require 0 <= from <= to, every i in from..to { is_in(ranges, i) }
  claim people_among(ranges, marks, population, to) - people_among(ranges, marks, population, from)
    == people_before(marks, population, to) - people_before(marks, population, from)
  decreases to - from

  if from < to { run_adds_everybody(ranges, marks, population, from, to - 1) }
}
