// The new outline's second stage, which makes it fit the limits on the whole advisory.
import ./cover
import ./geometry { CornerLimit, Polygons, hull }
import ./groups { Group }
import ./joining
import ./land { Cuts, Land }
import ./limits { Limits }
import ./patches
import ./people { People }
import ./simplify { simplified_ring }
import ./survey { Survey }
import ./tighten

// The new outline, which is the usual one if that fits.
pub fn draw_to_fit(survey: Survey, cuts: Cuts, limits: Limits) -> Polygons {
  Survey { marks, census, traces, .. } = survey
  usual = patches.draw_each(survey, cuts, limits.corners)
  if limits.check_fits(usual) { return usual }

  // Of two that warn as many people the first wins, so a patch is only cut if that warns fewer.
  whole = draw_joined(survey, :no_cuts, limits)
  var tries: List<Polygons?> = [whole]
  worthwhile = worthwhile_cuts(survey, cuts, census.needlessly_warned(whole else []), limits)
  if worthwhile is not :no_cuts { tries.push(draw_joined(survey, worthwhile, limits)) }
  tries.push(at_lower_limit(limits, corners => patches.draw_each(survey, cuts, corners)))

  // From four corners up this always passes, so it's the last resort.
  limit = limits.for_one_polygon()
  around_all = simplified_ring(hull(traces.flat_map(trace => trace)), limit, census)
  if around_all.size <= limit { tries.push([around_all]) }

  // Joining rounds the points where edges cross, and isn't known never to cut into a cell.
  outlines =
    tries.filter_map(outline => outline).sorted_by(outline => census.needlessly_warned(outline))
  best = outlines.first_where(outline => cover.first_left_out(outline, marks) is none)
    else return [around_all]

  // Tightening goes by an estimate of the people, so it's judged again by the count.
  tight = tighten.tightened(best, marks, census)
  is_better = census.needlessly_warned(tight) < census.needlessly_warned(best)
  cover.without_spares(if is_better { tight } else { best }, marks)
}

fn draw_joined(survey: Survey, cuts: Cuts, limits: Limits) -> Polygons? {
  detailed = patches.draw_each(survey, cuts, joining.detail(limits))
  joining.join_and_share(detailed, limits, survey.census)
}

// Each interior takes a polygon to keep out. Those that are too small to spare a fiftieth of the
// people warned, even with all the polygons that there's room for, aren't worth a second search.
fn worthwhile_cuts(survey: Survey, cuts: Cuts, warned: People, limits: Limits) -> Cuts {
  :at_holes_of(lands) = cuts else return :no_cuts
  least = warned.units / 50 / limits.polygon_room()
  kept = lands.map(land => {
    is_worth_it = land.holes.any(hole => people_in(hole, survey).units >= least)
    Land { ..land, holes: if is_worth_it { land.holes } else { [] } }
  })

  if kept.all(land => land.holes.is_empty()) { :no_cuts } else { :at_holes_of(kept) }
}

fn people_in(hole: Group, survey: Survey) -> People {
  var people: People = 0
  for span in hole {
    for column in span.start..span.end {
      people += survey.census.unmarked_in(span.row * survey.marks.columns + column)
    }
  }

  people
}

// The usual outline at a lower limit that fits, where the next one up doesn't.
fn at_lower_limit(limits: Limits, draw_at: fn(CornerLimit) -> Polygons) -> Polygons? {
  var low = 4, high = limits.corners
  if high <= low { return none }

  var best = draw_at(low)
  if not limits.check_fits(best) { return none }
  while high - low > 1 {
    middle = min(2 * low, low + (high - low) / 2)
    outline = draw_at(middle)
    if limits.check_fits(outline) {
      best = outline
      low = middle
    } else {
      high = middle
    }
  }

  best
}
