part of census

spec fn people_before(marks: Marks, population: [People], end: Int) -> Int {
  range_list(0, end).sum(i => unmarked_people(marks, population, i))
}

spec fn is_in(ranges: [(Int, Int)], index: Int) -> Bool {
  any (start, end) in ranges { start <= index < end }
}

spec fn are_on_grid(ranges: [(Int, Int)], marks: Marks) -> Bool {
  every (start, end) in ranges { 0 <= start <= end <= marks.cells.size }
}

// The people in the unmarked cells before `end` that are in any of the ranges.
spec fn people_among(ranges: [(Int, Int)], marks: Marks, population: [People], end: Int) -> Int {
  range_list(0, end)
    .sum(i => if is_in(ranges, i) { unmarked_people(marks, population, i) } else { 0 })
}

proof fn gap_adds_nobody(
  ranges: [(Int, Int)],
  marks: Marks,
  population: [People],
  from: Int,
  to: Int,
) {
  require 0 <= from <= to, every i in from..to { not is_in(ranges, i) }
  claim people_among(ranges, marks, population, to) == people_among(ranges, marks, population, from)
  decreases to - from

  if from < to { gap_adds_nobody(ranges, marks, population, from, to - 1) }
}

proof fn run_adds_everybody(
  ranges: [(Int, Int)],
  marks: Marks,
  population: [People],
  from: Int,
  to: Int,
) {
  require 0 <= from <= to, every i in from..to { is_in(ranges, i) }
  claim people_among(ranges, marks, population, to) - people_among(ranges, marks, population, from)
    == people_before(marks, population, to) - people_before(marks, population, from)
  decreases to - from

  if from < to { run_adds_everybody(ranges, marks, population, from, to - 1) }
}
