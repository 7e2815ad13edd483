// The rules that an outline has to keep, and the verdict on one. Here and in other modules, a rule
// is a spec function `x`, and `check_x` is the code that's proved to give the same answer.
import ./census { Census, needless_count }
import ./cover
import ./crossing
import ./frame { Frame }
import ./lattice { Leeway, Outline }
import ./limits { Limits, corners_in, fits, is_each_within }
import ./marks { Cell, Marks }
import ./people { People }

pub spec fn is_safe(outline: Outline, marks: Marks, frame: Frame, limits: Limits) -> Bool {
  cover.leaves_nobody_out(outline.rings, outline.lattice, marks)
    and every ring in outline.rings { crossing.is_simple(ring) and ring.size <= limits.corners }
    and fits(outline.rings, limits)
    and frame.has_short_corners(outline, limits.decimals)
}

pub spec fn keeps_to_grid(outline: Outline, marks: Marks, leeway: Leeway) -> Bool {
  every ring in outline.rings {
    every point in ring {
      outline.lattice.keeps_to_grid(point, marks.columns, marks.rows, leeway)
    }
  }
}

pub fn check_keeps_to_grid(outline: Outline, marks: Marks, leeway: Leeway) -> Bool {
  claim result == keeps_to_grid(outline, marks, leeway)

  outline.rings.all(ring => ring.all(point => {
    outline.lattice.check_keeps_to_grid(point, marks.columns, marks.rows, leeway)
  }))
}

// A corner may only leave the grid for the sake of short coordinates.
pub spec fn leeway_for(limits: Limits) -> Leeway {
  if limits.decimals is none { :no_leeway } else { :under_half_a_cell }
}

pub spec fn count_of(outline: Outline, marks: Marks, population: [People]) -> Int {
  needless_count(outline.rings, outline.lattice, marks, population)
}

// The old module's method, and the new one.
pub type Method = convex | bayed

// Nobody can be counted beyond the grid, so only the old outline may warn cells there.
pub spec fn passes(
  method: Method,
  outline: Outline,
  marks: Marks,
  frame: Frame,
  limits: Limits,
) -> Bool {
  is_safe(outline, marks, frame, limits)
    and (method == :convex or keeps_to_grid(outline, marks, leeway_for(limits)))
}

pub type Fault =
  | too_many_corners
  | crosses_itself
  | leaves_out(Cell)
  | beyond_grid
  | too_many_in_all
  | too_many_polygons
  | too_many_decimals

// An outline that passes the checks has a count of the people whom it warns needlessly.
pub type Verdict = passed(People) | failed(Fault)

// The verdict tells the truth about the outline, which goes for the fault that it names too.
pub spec fn is_fair(
  verdict: Verdict,
  method: Method,
  outline: Outline,
  marks: Marks,
  frame: Frame,
  limits: Limits,
  population: [People],
) -> Bool {
  match verdict {
    :passed(count) => passes(method, outline, marks, frame, limits)
      and count.units == count_of(outline, marks, population)
    :failed(:too_many_corners) => any ring in outline.rings { ring.size > limits.corners }
    :failed(:crosses_itself) => any ring in outline.rings { not crossing.is_simple(ring) }
    :failed(:leaves_out(cell)) =>
      marks.has(cell) and not cover.is_covered(outline.rings, outline.lattice, cell)
    :failed(:beyond_grid) =>
      method == :bayed and not keeps_to_grid(outline, marks, leeway_for(limits))
    :failed(:too_many_in_all) => limits.total is some(total) and corners_in(outline.rings) > total
    :failed(:too_many_polygons) => limits.polygons is some(most) and outline.rings.size > most
    :failed(:too_many_decimals) => not frame.has_short_corners(outline, limits.decimals)
  }
}

// An outline with several faults is failed for the first, in the order that they're checked here.
pub fn judge(
  method: Method,
  outline: Outline,
  marks: Marks,
  frame: Frame,
  limits: Limits,
  census: Census,
) -> Verdict {
  proved require census.marks == marks
  claim (result is :passed(_)) == passes(method, outline, marks, frame, limits)
  claim is_fair(result, method, outline, marks, frame, limits, census.population)

  if not is_each_within(outline.rings, limits.corners) { return :failed(:too_many_corners) }
  if not outline.rings.all(ring => crossing.check_is_simple(ring)) {
    return :failed(:crosses_itself)
  }

  if cover.first_left_out(outline.rings, marks, outline.lattice) is some(cell) {
    return :failed(:leaves_out(cell))
  }

  leeway: Leeway = if limits.decimals is none { :no_leeway } else { :under_half_a_cell }
  if method == :bayed and not check_keeps_to_grid(outline, marks, leeway) {
    return :failed(:beyond_grid)
  }

  if not limits.has_corners_for(outline.rings) { return :failed(:too_many_in_all) }
  if not limits.has_polygons_for(outline.rings) { return :failed(:too_many_polygons) }
  if not frame.check_has_short_corners(outline, limits.decimals) {
    return :failed(:too_many_decimals)
  }

  :passed(census.needlessly_warned(outline.rings, outline.lattice))
}
