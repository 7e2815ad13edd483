// Draws a warning area by both methods, and decides which outline is published. Nothing is proved
// about either method, so each outline is checked here, and no Advisory can skip the checks.
import ./census { Census }
import ./cover
import ./crossing
import ./geometry { CornerLimit, Point }
import ./legacy
import ./marks { Cell, Marks }
import ./people { People }
import ./simplify

// A warning area's polygons.
pub type Outline = List<List<Point>>

pub spec fn is_safe(outline: Outline, marks: Marks, limit: Int) -> Bool {
  cover.leaves_nobody_out(outline, marks)
    and every ring in outline { crossing.never_crosses_itself(ring) and ring.size <= limit }
}

pub type Fault = too_many_corners | crosses_itself | leaves_out(Cell)

// An outline that passes the checks has a count of the people whom it warns needlessly.
pub type Verdict = passed(People) | failed(Fault)

fn judge(outline: Outline, marks: Marks, limit: CornerLimit, census: Census) -> Verdict {
  claim if result is :passed(count) {
    is_safe(outline, marks, limit) and count == census.needlessly_warned(outline)
  }

  if outline.any(ring => ring.size > limit) { return :failed(:too_many_corners) }
  if not outline.all(ring => crossing.is_simple(ring)) { return :failed(:crosses_itself) }
  if cover.first_left_out(outline, marks) is some(cell) { return :failed(:leaves_out(cell)) }
  :passed(census.needlessly_warned(outline))
}

// The old module's method, and the new one.
pub type Method = convex | bayed

pub data Verdicts { convex: Verdict, bayed: Verdict }

fn Verdicts.winner(self) -> Method? {
  match (@convex, @bayed) {
    (:passed(before), :passed(after)) => if after > before { :convex } else { :bayed }
    (:passed(_), :failed(_)) => :convex
    (:failed(_), :passed(_)) => :bayed
    (:failed(_), :failed(_)) => none
  }
}

pub type Advisory {
  pub readonly marks: Marks,
  pub readonly limit: CornerLimit,
  pub readonly outline: Outline,
  pub readonly method: Method,
  pub readonly verdicts: Verdicts,
}
  // Every marked cell is wholly inside a polygon, and none crosses itself or is over the limit.
  claim is_safe(@outline, @marks, @limit)

pub data NothingSafe { verdicts: Verdicts }

pub fn Advisory.draw(marks: Marks, limit: CornerLimit, census: Census) -> Advisory {
  claim if succeeds { result.marks == marks and result.limit == limit }

  traces = legacy.trace(marks)
  convex = traces.map(trace => legacy.convex_outline(trace, limit))
  bayed = traces.map(trace => simplify.bayed_outline(trace, limit, census))
  Advisory.choose(convex, cover.without_spares(bayed, marks), marks, limit, census)
}

fn Advisory.choose(
  convex: Outline,
  bayed: Outline,
  marks: Marks,
  limit: CornerLimit,
  census: Census,
) -> Advisory {
  spec before = judge(convex, marks, limit, census)
  spec after = judge(bayed, marks, limit, census)
  claim fails == (before is :failed(_) and after is :failed(_))
  claim if succeeds {
    result.marks == marks
      and result.limit == limit
      and result.verdicts == Verdicts { convex: before, bayed: after }
      and result.outline == if result.method == :convex { convex } else { bayed }
  }

  // The old outline goes out if the new one fails a check or warns more people, and only then.
  claim if succeeds and before is :passed(old_count) {
    (result.method == :convex)
      == (after is :failed(_) or (after is :passed(count) and count > old_count))
  }

  // The harm: nobody is worse off in total than with the old module.
  claim if succeeds and before is :passed(_) {
    census.needlessly_warned(result.outline) <= census.needlessly_warned(convex)
  }

  verdicts = Verdicts {
    convex: judge(convex, marks, limit, census),
    bayed: judge(bayed, marks, limit, census),
  }

  method = verdicts.winner() else fail NothingSafe { verdicts }
  Advisory {
    marks,
    limit,
    outline: if method == :convex { convex } else { bayed },
    method,
    verdicts,
  }
}
