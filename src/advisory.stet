// Draws a warning area by both methods, and decides which outline is published. Neither method is
// proved safe, so each outline is checked here, and no Advisory can skip the checks.
part proofs/advisory

import ./census { Census, needless_count, warns_only_the_grid }
import ./cover
import ./crossing
import ./fit
import ./geometry { Point, boundary, cell_steps }
import ./land
import ./lattice { steps }
import ./legacy
import ./limits { Limits, corners_in, fits }
import ./marks { Cell, Marks, grid_bounds }
import ./people { People }
import ./raster

// A warning area's polygons.
pub type Outline = List<List<Point>>

pub spec fn is_safe(outline: Outline, marks: Marks, limits: Limits) -> Bool {
  cover.leaves_nobody_out(outline, steps, marks)
    and every ring in outline {
      crossing.never_crosses_itself(ring) and ring.size <= limits.corners
    }
    and fits(outline, limits)
}

// A corner on the grid's edge is on it.
pub spec fn is_on_grid(outline: Outline, marks: Marks) -> Bool {
  every ring in outline {
    every point in ring {
      0 <= point.x <= marks.columns * cell_steps and 0 <= point.y <= marks.rows * cell_steps
    }
  }
}

pub fn reaches_beyond_grid(outline: Outline, marks: Marks) -> Bool {
  claim result == not is_on_grid(outline, marks)

  grid = grid_bounds(marks.columns, marks.rows)
  outline.any(ring => ring.any(point => not grid.has(point)))
}

// The old module's method, and the new one.
pub type Method = convex | bayed

// Nobody can be counted beyond the grid, so only the old outline may go there.
pub spec fn passes(method: Method, outline: Outline, marks: Marks, limits: Limits) -> Bool {
  is_safe(outline, marks, limits) and (method == :convex or is_on_grid(outline, marks))
}

pub type Fault =
  | too_many_corners
  | crosses_itself
  | leaves_out(Cell)
  | beyond_grid
  | too_many_in_all
  | too_many_polygons

// An outline that passes the checks has a count of the people whom it warns needlessly.
pub type Verdict = passed(People) | failed(Fault)

// The verdict tells the truth about the outline, which goes for the fault that it names too.
pub spec fn is_fair(
  verdict: Verdict,
  method: Method,
  outline: Outline,
  marks: Marks,
  limits: Limits,
  population: [People],
) -> Bool {
  match verdict {
    :passed(count) => passes(method, outline, marks, limits)
      and count.units == needless_count(outline, steps, marks, population)
    :failed(:too_many_corners) => any ring in outline { ring.size > limits.corners }
    :failed(:crosses_itself) => any ring in outline { not crossing.never_crosses_itself(ring) }
    :failed(:leaves_out(cell)) => marks.has(cell) and not cover.is_covered(outline, steps, cell)
    :failed(:beyond_grid) => method == :bayed and not is_on_grid(outline, marks)
    :failed(:too_many_in_all) => limits.total is some(total) and corners_in(outline) > total
    :failed(:too_many_polygons) => limits.polygons is some(most) and outline.size > most
  }
}

fn judge(
  method: Method,
  outline: Outline,
  marks: Marks,
  limits: Limits,
  census: Census,
) -> Verdict {
  proved require census.marks == marks
  claim (result is :passed(_)) == passes(method, outline, marks, limits)
  claim is_fair(result, method, outline, marks, limits, census.population)

  if outline.any(ring => ring.size > limits.corners) { return :failed(:too_many_corners) }
  if not outline.all(ring => crossing.is_simple(ring)) { return :failed(:crosses_itself) }
  if cover.first_left_out(outline, marks) is some(cell) { return :failed(:leaves_out(cell)) }
  if method == :bayed and reaches_beyond_grid(outline, marks) { return :failed(:beyond_grid) }
  if not limits.has_corners_for(outline) { return :failed(:too_many_in_all) }
  if not limits.has_room_for(outline) { return :failed(:too_many_polygons) }
  :passed(census.needlessly_warned(outline))
}

pub data Verdicts { convex: Verdict, bayed: Verdict }

fn Verdicts.winner(self) -> Method? {
  match (@convex, @bayed) {
    (:passed(before), :passed(after)) => if after > before { :convex } else { :bayed }
    (:passed(_), :failed(_)) => :convex
    (:failed(_), :passed(_)) => :bayed
    (:failed(_), :failed(_)) => none
  }
}

// What each method drew, before any check.
pub data Drafts { convex: Outline, bayed: Outline }

pub type Advisory {
  pub readonly marks: Marks,
  pub readonly limits: Limits,
  pub readonly population: ProofOnly<List<People>>,
  pub readonly drafts: ProofOnly<Drafts>,
  pub readonly outline: Outline,
  pub readonly method: Method,
  pub readonly verdicts: Verdicts,
}
  // Every marked cell is wholly inside a polygon, and none crosses itself or is over a limit.
  claim is_safe(@outline, @marks, @limits)

  // The harm: the agency is never handed more coordinates or polygons than it has room to send.
  claim if @limits.total is some(total) { @outline.sum(ring => ring.size) <= total }
  claim if @limits.polygons is some(most) { @outline.size <= most }

  // What's said of each method is true.
  claim @outline == if @method == :convex { @drafts.convex } else { @drafts.bayed }
  claim is_fair(@verdicts.convex, :convex, @drafts.convex, @marks, @limits, @population)
  claim is_fair(@verdicts.bayed, :bayed, @drafts.bayed, @marks, @limits, @population)

  // The old outline goes out if the new one fails a check or warns more people, and only then.
  claim if is_safe(@drafts.convex, @marks, @limits) {
    (@method == :convex)
      == (not passes(:bayed, @drafts.bayed, @marks, @limits)
        or needless_count(@drafts.bayed, steps, @marks, @population)
          > needless_count(@drafts.convex, steps, @marks, @population))
  }

  // The harm: nobody is worse off in total than with the old module.
  claim if is_safe(@drafts.convex, @marks, @limits) {
    needless_count(@outline, steps, @marks, @population)
      <= needless_count(@drafts.convex, steps, @marks, @population)
  }

  // That holds wherever people live, since a new outline that goes out warns nobody uncounted.
  claim if @method == :bayed { warns_only_the_grid(@outline, steps, @marks) }

pub data NothingSafe { verdicts: Verdicts, drafts: ProofOnly<Drafts> }

// `population` has the people in each cell, in the same order as the marks.
pub fn Advisory.draw(marks: Marks, limits: Limits, take population: List<People>) -> Advisory {
  require population.size == marks.cells.size
  claim if succeeds {
    result.marks == marks
      and result.limits == limits
      and result.population == old population
      and legacy.has_drawn(result.drafts.convex, marks, limits)
  }

  // The agency is never left without an advisory if either outline passes.
  claim if fails NothingSafe { drafts, .. } {
    legacy.has_drawn(drafts.convex, marks, limits)
      and not is_safe(drafts.convex, marks, limits)
      and not passes(:bayed, drafts.bayed, marks, limits)
  }

  lands = land.around_large_interiors(marks, population)
  census = Census(marks, population)
  traces = legacy.trace(marks)
  convex = legacy.fitted_outlines(traces, limits)
  drafts = Drafts { convex, bayed: fit.draw(traces, lands, marks, limits, census) }
  Advisory.choose(drafts, marks, limits, census)
}

fn Advisory.choose(drafts: Drafts, marks: Marks, limits: Limits, census: Census) -> Advisory {
  proved require census.marks == marks
  claim fails
    == (not is_safe(drafts.convex, marks, limits)
      and not passes(:bayed, drafts.bayed, marks, limits))
  claim if fails NothingSafe(refusal) { refusal.drafts == drafts }
  claim if succeeds {
    result.marks == marks
      and result.limits == limits
      and result.population == census.population
      and result.drafts == drafts
  }

  verdicts = Verdicts {
    convex: judge(:convex, drafts.convex, marks, limits, census),
    bayed: judge(:bayed, drafts.bayed, marks, limits, census),
  }

  method = verdicts.winner() else fail NothingSafe { verdicts, drafts: proof_only(drafts) }
  if method == :bayed {
    proof on_grid_warns_only_the_grid(drafts.bayed, marks)
  }

  Advisory {
    marks,
    limits,
    population: proof_only(census.population),
    drafts: proof_only(drafts),
    outline: if method == :convex { drafts.convex } else { drafts.bayed },
    method,
    verdicts,
  }
}
