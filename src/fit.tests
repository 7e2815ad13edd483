import random
import ./census { Census }
import ./coasts { broken_shore }
import ./drawings { advise, count_in, fitted_outline, outcome, usual_outline }
import ./marks { Marks }
import ./samples { model_count, model_fits, scattered, settled, tight_limits, walled }

test "any marks get an advisory that fits, and from four corners up the new outline passes" (
  seed: Int,
) {
  marks = each(scattered(seed, 14), walled(seed, 18))
  (population, limits) = (settled(seed, marks), tight_limits(seed))
  advisory = advise(marks, population, limits)
  :passed(old_count) = advisory.verdicts.convex else panic("the old outline failed a check")
  expect model_fits(advisory.outline.rings, limits)
  expect model_count(advisory.outline.rings, marks, population) <= old_count
  expect advisory.verdicts.bayed is :passed(_)
    or (limits.corners == 3 and advisory.verdicts.bayed == :failed(:too_many_corners))
}

test "a new outline that fits is unchanged, even with no room to spare" (seed: Int) {
  marks = each(scattered(seed, 14), walled(seed, 18))
  (population, corners) = (settled(seed, marks), tight_limits(seed).corners)
  usual = usual_outline(marks, population, corners)
  limits = Limits(corners, max(usual.sum(ring => ring.size), 4), max(usual.size, 1))
  expect fitted_outline(marks, population, limits) == usual
}

test "a fitted outline of a broken shore warns no more than at the highest --corners that fits" {
  limits = each(Limits(20, total: 20), Limits(12, total: 30), Limits(20, total: 50, polygons: 5))
  for seed in 0..12 {
    (marks, population) = broken_shore(seed)
    census = Census(marks, population)
    for limit in reverse 4..=limits.corners {
      usual = usual_outline(marks, population, limit)
      if not model_fits(usual, limits) { continue }
      expect census.needlessly_warned(fitted_outline(marks, population, limits))
        <= census.needlessly_warned(usual)
      break
    }
  }
}

// Up to five patches, the old outline has a polygon for each, and is harder to beat.
test "on broken shores at 20 corners in all, the new count is at most two thirds of the old" {
  seeds = List.filled_by(24, seed => seed)
  var old_total = 0, new_total = 0
  for seed in each(seeds, seeds.filter(seed => seed % 6 < 3)) {
    (marks, population) = broken_shore(seed)
    verdicts = advise(marks, population, Limits(20, total: 20)).verdicts
    old_total += count_in(verdicts.convex)
    new_total += count_in(verdicts.bayed)
  }

  expect 3 * new_total <= 2 * old_total
}

// Lower the numbers when the search improves.
test "summed over broken shores, the new outline warns no more than its recorded results" {
  (limits, most) = each(
    (Limits(6), 67_985),
    (Limits(12), 22_788),
    (Limits(20, total: 20), 76_584),
    (Limits(20, total: 20, decimals: 4), 77_386),
  )
  var total = 0
  for seed in 0..12 {
    (marks, population) = broken_shore(seed)
    total += count_in(advise(marks, population, limits).verdicts.bayed)
  }

  expect total <= 1000 * most
}

test "of two islands, the one with more people inland keeps its cut" {
  picture = "###9###\n#3#9#8#\n###9###"
  expect outcome(picture, Limits(6, total: 16)) == (3, 3)
  expect outcome(picture, Limits(6, polygons: 3)) == (3, 3)
  expect outcome(picture, Limits(6, total: 8)) == (2, 11)
}

test "an island keeps its cut if it's cheaper to join other patches" {
  expect outcome("###9#0#\n#8#9#0#\n###9#0#", Limits(6, total: 16)) == (3, 0)
}

test "specks are gathered into their storms, and the ground between those is kept out" {
  var rng = random.new(each(0..4))
  is_in_storm = List.filled_by(3600, i => i % 60 / 20 != 1 and i / 60 / 20 != 1)
  cells =
    List.filled_by(3600, i => is_in_storm[i] and i % 2 == 0 and i / 60 % 2 == 0 and rng.chance(0.5))
  marks = Marks { columns: 60, rows: 60, cells }
  population = is_in_storm.map(is_in => People.units(if is_in { 1 } else { 1_000_000 }))
  outline = fitted_outline(marks, population, Limits(4, total: 16))
  expect outline.size == 4 and model_count(outline, marks, population) < 1000
  expect cover.first_left_out(outline, marks) is none
}

test "a large island among many specks keeps its interior out" {
  cells = List.filled_by(3200, i => {
    (x, y) = (i % 80, i / 80)
    if x < 40 { not (3 <= x < 37 and 3 <= y < 37) } else { x > 60 and x % 2 == 0 and y % 2 == 0 }
  })

  marks = Marks { columns: 80, rows: 40, cells }
  population = List.filled_by(3200, i => People.units(if i % 80 < 40 { 1000 } else { 1 }))
  expect model_count(fitted_outline(marks, population, Limits(8, total: 20)), marks, population) < 2
}

// The gaps have 0, 60, 500, 4, 6, 200 and 3,000 people in each row, and crowds live all around.
test "a join isn't chosen just because it would leave room for triangles" {
  row = [
    200, 200, 50, 50, 50, 0, 0, 50, 50, 10, 10, 10, 10, 10, 10, 50, 50, 50, 50, 100, 100, 100, 100,
    100, 50, 50, 1, 1, 1, 1, 50, 50, 50, 3, 3, 50, 100, 100, 50, 50, 50, 1000, 1000, 1000, 50, 50,
    200, 200,
  ]
  people = List.filled_by(288, i => if 2 <= i / 48 < 4 { row[i % 48] } else { 200 })
  marks = Marks { columns: 48, rows: 6, cells: people.map(count => count == 50) }
  population = people.map(count => People.units(1000 * count))
  expect model_count(fitted_outline(marks, population, Limits(4, total: 16)), marks, population)
    == 140
}
