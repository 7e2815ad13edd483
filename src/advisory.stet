// Draws a warning area by both methods, and decides which outline is published. Neither method is
// proved safe, so each outline is checked here, and no Advisory can skip the checks.
part proofs/advisory

import ./census { Census, needless_count, warns_only_the_grid }
import ./cover
import ./crossing
import ./fit
import ./frame { Frame }
import ./geometry { Polygons, boundary }
import ./lattice { Leeway, Outline }
import ./legacy
import ./limits { Limits, corners_in, fits, is_each_within }
import ./marks { Cell, Marks }
import ./people { People }
import ./raster
import ./shorten
import ./survey { Survey }

pub spec fn is_safe(outline: Outline, marks: Marks, frame: Frame, limits: Limits) -> Bool {
  cover.leaves_nobody_out(outline.rings, outline.lattice, marks)
    and every ring in outline.rings { crossing.is_simple(ring) and ring.size <= limits.corners }
    and fits(outline.rings, limits)
    and frame.has_short_corners(outline, limits.decimals)
}

pub spec fn keeps_to_grid(outline: Outline, marks: Marks, leeway: Leeway) -> Bool {
  every ring in outline.rings {
    every point in ring {
      outline.lattice.keeps_to_grid(point, marks.columns, marks.rows, leeway)
    }
  }
}

pub fn check_keeps_to_grid(outline: Outline, marks: Marks, leeway: Leeway) -> Bool {
  claim result == keeps_to_grid(outline, marks, leeway)

  outline.rings.all(ring => ring.all(point => {
    outline.lattice.check_keeps_to_grid(point, marks.columns, marks.rows, leeway)
  }))
}

// A corner may only leave the grid for the sake of short coordinates.
pub spec fn leeway_for(limits: Limits) -> Leeway {
  if limits.decimals is none { :no_leeway } else { :under_half_a_cell }
}

spec fn count_of(outline: Outline, marks: Marks, population: [People]) -> Int {
  needless_count(outline.rings, outline.lattice, marks, population)
}

// The old module's method, and the new one.
pub type Method = convex | bayed

// Nobody can be counted beyond the grid, so only the old outline may warn cells there.
pub spec fn passes(
  method: Method,
  outline: Outline,
  marks: Marks,
  frame: Frame,
  limits: Limits,
) -> Bool {
  is_safe(outline, marks, frame, limits)
    and (method == :convex or keeps_to_grid(outline, marks, leeway_for(limits)))
}

pub type Fault =
  | too_many_corners
  | crosses_itself
  | leaves_out(Cell)
  | beyond_grid
  | too_many_in_all
  | too_many_polygons
  | too_many_decimals

// An outline that passes the checks has a count of the people whom it warns needlessly.
pub type Verdict = passed(People) | failed(Fault)

// The verdict tells the truth about the outline, which goes for the fault that it names too.
pub spec fn is_fair(
  verdict: Verdict,
  method: Method,
  outline: Outline,
  marks: Marks,
  frame: Frame,
  limits: Limits,
  population: [People],
) -> Bool {
  match verdict {
    :passed(count) => passes(method, outline, marks, frame, limits)
      and count.units == count_of(outline, marks, population)
    :failed(:too_many_corners) => any ring in outline.rings { ring.size > limits.corners }
    :failed(:crosses_itself) => any ring in outline.rings { not crossing.is_simple(ring) }
    :failed(:leaves_out(cell)) =>
      marks.has(cell) and not cover.is_covered(outline.rings, outline.lattice, cell)
    :failed(:beyond_grid) =>
      method == :bayed and not keeps_to_grid(outline, marks, leeway_for(limits))
    :failed(:too_many_in_all) => limits.total is some(total) and corners_in(outline.rings) > total
    :failed(:too_many_polygons) => limits.polygons is some(most) and outline.rings.size > most
    :failed(:too_many_decimals) => not frame.has_short_corners(outline, limits.decimals)
  }
}

fn judge(
  method: Method,
  outline: Outline,
  marks: Marks,
  frame: Frame,
  limits: Limits,
  census: Census,
) -> Verdict {
  proved require census.marks == marks
  claim (result is :passed(_)) == passes(method, outline, marks, frame, limits)
  claim is_fair(result, method, outline, marks, frame, limits, census.population)

  if not is_each_within(outline.rings, limits.corners) { return :failed(:too_many_corners) }
  if not outline.rings.all(ring => crossing.check_is_simple(ring)) {
    return :failed(:crosses_itself)
  }

  if cover.first_left_out(outline.rings, marks, outline.lattice) is some(cell) {
    return :failed(:leaves_out(cell))
  }

  leeway: Leeway = if limits.decimals is none { :no_leeway } else { :under_half_a_cell }
  if method == :bayed and not check_keeps_to_grid(outline, marks, leeway) {
    return :failed(:beyond_grid)
  }

  if not limits.has_corners_for(outline.rings) { return :failed(:too_many_in_all) }
  if not limits.has_polygons_for(outline.rings) { return :failed(:too_many_polygons) }
  if not frame.check_has_short_corners(outline, limits.decimals) {
    return :failed(:too_many_decimals)
  }

  :passed(census.needlessly_warned(outline.rings, outline.lattice))
}

pub data Verdicts { convex: Verdict, bayed: Verdict }

fn Verdicts.winner(self) -> Method? {
  match (@convex, @bayed) {
    (:passed(before), :passed(after)) => if after > before { :convex } else { :bayed }
    (:passed(_), :failed(_)) => :convex
    (:failed(_), :passed(_)) => :bayed
    (:failed(_), :failed(_)) => none
  }
}

// What each method drew, before any check. `unshortened` is the old outline before its corners
// moved.
pub data Drafts { convex: Outline, bayed: Outline, unshortened: Polygons }

pub type Advisory {
  pub readonly marks: Marks,
  pub readonly frame: Frame,
  pub readonly limits: Limits,
  pub readonly population: ProofOnly<List<People>>,
  pub readonly drafts: ProofOnly<Drafts>,
  pub readonly outline: Outline,
  pub readonly method: Method,
  pub readonly verdicts: Verdicts,
}
  // Every marked cell is wholly inside a polygon, and none crosses itself or is over a limit.
  claim is_safe(@outline, @marks, @frame, @limits)

  // The harm: the agency is never handed more coordinates or polygons than it has room to send.
  claim if @limits.total is some(total) { @outline.rings.sum(ring => ring.size) <= total }
  claim if @limits.polygons is some(most) { @outline.rings.size <= most }

  // What's said of each method is true.
  claim @outline == if @method == :convex { @drafts.convex } else { @drafts.bayed }
  claim is_fair(@verdicts.convex, :convex, @drafts.convex, @marks, @frame, @limits, @population)
  claim is_fair(@verdicts.bayed, :bayed, @drafts.bayed, @marks, @frame, @limits, @population)

  // The old outline goes out if the new one fails a check or warns more people, and only then.
  claim if is_safe(@drafts.convex, @marks, @frame, @limits) {
    (@method == :convex)
      == (not passes(:bayed, @drafts.bayed, @marks, @frame, @limits)
        or count_of(@drafts.bayed, @marks, @population)
          > count_of(@drafts.convex, @marks, @population))
  }

  // The harm: nobody is worse off in total than with the old module.
  claim if is_safe(@drafts.convex, @marks, @frame, @limits) {
    count_of(@outline, @marks, @population) <= count_of(@drafts.convex, @marks, @population)
  }

  // That holds wherever people live, since a new outline that goes out warns nobody uncounted.
  claim if @method == :bayed {
    warns_only_the_grid(@outline.rings, @outline.lattice, @marks)
  }

pub data NothingSafe { verdicts: Verdicts, drafts: ProofOnly<Drafts> }

// The old outline is what the C module drew for these marks, unless that had too many decimals.
pub spec fn has_old_outline(drafts: Drafts, marks: Marks, frame: Frame, limits: Limits) -> Bool {
  legacy.has_drawn(drafts.unshortened, marks, limits)
    and shorten.is_unchanged_if_short(drafts.convex, drafts.unshortened, frame, limits.decimals)
}

// `population` has the people in each cell, in the same order as the marks.
pub fn Advisory.draw(
  marks: Marks,
  frame: Frame,
  limits: Limits,
  take population: List<People>,
) -> Advisory {
  require population.size == marks.cells.size
  claim if succeeds {
    result.marks == marks
      and result.frame == frame
      and result.limits == limits
      and result.population == old population
      and has_old_outline(result.drafts, marks, frame, limits)
  }

  // The agency is never left without an advisory if either outline passes.
  claim if fails NothingSafe { drafts, .. } {
    has_old_outline(drafts, marks, frame, limits)
      and not is_safe(drafts.convex, marks, frame, limits)
      and not passes(:bayed, drafts.bayed, marks, frame, limits)
  }

  survey = Survey(marks, population)
  unshortened = legacy.fitted_outlines(survey.traces, limits)
  convex = shorten.old_outline(unshortened, frame, limits.decimals)
  drawn = fit.draw_to_fit(survey, survey.all_cuts, limits)
  bayed = shorten.new_outline(drawn, survey, survey.all_cuts, frame, limits)
  Advisory.choose(Drafts { convex, bayed, unshortened }, marks, frame, limits, survey.census)
}

fn Advisory.choose(
  drafts: Drafts,
  marks: Marks,
  frame: Frame,
  limits: Limits,
  census: Census,
) -> Advisory {
  proved require census.marks == marks
  claim fails
    == (not is_safe(drafts.convex, marks, frame, limits)
      and not passes(:bayed, drafts.bayed, marks, frame, limits))
  claim if fails NothingSafe(refusal) { refusal.drafts == drafts }
  claim if succeeds {
    result.marks == marks
      and result.frame == frame
      and result.limits == limits
      and result.population == census.population
      and result.drafts == drafts
  }

  verdicts = Verdicts {
    convex: judge(:convex, drafts.convex, marks, frame, limits, census),
    bayed: judge(:bayed, drafts.bayed, marks, frame, limits, census),
  }

  method = verdicts.winner() else fail NothingSafe { verdicts, drafts: proof_only(drafts) }
  if method == :bayed {
    proof near_grid_warns_only_the_grid(drafts.bayed, marks)
  }

  Advisory {
    marks,
    frame,
    limits,
    population: proof_only(census.population),
    drafts: proof_only(drafts),
    outline: if method == :convex { drafts.convex } else { drafts.bayed },
    method,
    verdicts,
  }
}
