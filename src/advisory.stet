// Decides which outline is published. No Advisory can be made of one that hasn't passed the checks.
part proofs/advisory

import ./census { Census, warns_only_the_grid }
import ./checks { Method, Verdict, count_of, is_fair, is_safe, judge, keeps_to_grid, passes }
import ./drafts { Drafts, has_old_outline }
import ./frame { Frame }
import ./geometry { boundary }
import ./lattice { Outline }
import ./limits { Limits }
import ./marks { Marks }
import ./people { People }
import ./raster
import ./survey { Survey }

pub data Verdicts { convex: Verdict, bayed: Verdict }

fn Verdicts.winner(self) -> Method? {
  match (@convex, @bayed) {
    (:passed(before), :passed(after)) => if after > before { :convex } else { :bayed }
    (:passed(_), :failed(_)) => :convex
    (:failed(_), :passed(_)) => :bayed
    (:failed(_), :failed(_)) => none
  }
}

pub type Advisory {
  pub readonly marks: Marks,
  pub readonly frame: Frame,
  pub readonly limits: Limits,
  pub readonly population: ProofOnly<List<People>>,
  pub readonly drafts: ProofOnly<Drafts>,
  pub readonly outline: Outline,
  pub readonly method: Method,
  pub readonly verdicts: Verdicts,
}
  // Every marked cell is wholly inside a polygon, and none crosses itself or is over a limit.
  claim is_safe(@outline, @marks, @frame, @limits)

  // The harm: the agency is never handed more coordinates or polygons than it has room to send.
  claim if @limits.total is some(total) { @outline.rings.sum(ring => ring.size) <= total }
  claim if @limits.polygons is some(most) { @outline.rings.size <= most }

  // What's said of each method is true.
  claim @outline == if @method == :convex { @drafts.convex } else { @drafts.bayed }
  claim is_fair(@verdicts.convex, :convex, @drafts.convex, @marks, @frame, @limits, @population)
  claim is_fair(@verdicts.bayed, :bayed, @drafts.bayed, @marks, @frame, @limits, @population)

  // The old outline goes out if the new one fails a check or warns more people, and only then.
  claim if is_safe(@drafts.convex, @marks, @frame, @limits) {
    (@method == :convex)
      == (not passes(:bayed, @drafts.bayed, @marks, @frame, @limits)
        or count_of(@drafts.bayed, @marks, @population)
          > count_of(@drafts.convex, @marks, @population))
  }

  // The harm: nobody is worse off in total than with the old module.
  claim if is_safe(@drafts.convex, @marks, @frame, @limits) {
    count_of(@outline, @marks, @population) <= count_of(@drafts.convex, @marks, @population)
  }

  // That holds wherever people live, since a new outline that goes out warns nobody uncounted.
  claim if @method == :bayed {
    warns_only_the_grid(@outline.rings, @outline.lattice, @marks)
  }

pub data NothingSafe { verdicts: Verdicts, drafts: ProofOnly<Drafts> }

// `population` has the people in each cell, in the same order as the marks.
pub fn Advisory.draw(
  marks: Marks,
  frame: Frame,
  limits: Limits,
  take population: List<People>,
) -> Advisory {
  require population.size == marks.cells.size
  claim if succeeds {
    result.marks == marks
      and result.frame == frame
      and result.limits == limits
      and result.population == old population
      and has_old_outline(result.drafts, marks, frame, limits)
  }

  // The agency is never left without an advisory if either outline passes.
  claim if fails NothingSafe { drafts, .. } {
    has_old_outline(drafts, marks, frame, limits)
      and not is_safe(drafts.convex, marks, frame, limits)
      and not passes(:bayed, drafts.bayed, marks, frame, limits)
  }

  survey = Survey(marks, population)
  drafts = Drafts.draw(survey, frame, limits)

  // Without this step, the claims above take a long search.
  prove has_old_outline(drafts, marks, frame, limits)
  Advisory.choose(drafts, marks, frame, limits, survey.census)
}

fn Advisory.choose(
  drafts: Drafts,
  marks: Marks,
  frame: Frame,
  limits: Limits,
  census: Census,
) -> Advisory {
  proved require census.marks == marks
  claim fails
    == (not is_safe(drafts.convex, marks, frame, limits)
      and not passes(:bayed, drafts.bayed, marks, frame, limits))
  claim if fails NothingSafe(refusal) { refusal.drafts == drafts }
  claim if succeeds {
    result.marks == marks
      and result.frame == frame
      and result.limits == limits
      and result.population == census.population
      and result.drafts == drafts
  }

  verdicts = Verdicts {
    convex: judge(:convex, drafts.convex, marks, frame, limits, census),
    bayed: judge(:bayed, drafts.bayed, marks, frame, limits, census),
  }

  method = verdicts.winner() else fail NothingSafe { verdicts, drafts: proof_only(drafts) }
  if method == :bayed {
    proof near_grid_warns_only_the_grid(drafts.bayed, marks)
  }

  Advisory {
    marks,
    frame,
    limits,
    population: proof_only(census.population),
    drafts: proof_only(drafts),
    outline: if method == :convex { drafts.convex } else { drafts.bayed },
    method,
    verdicts,
  }
}
