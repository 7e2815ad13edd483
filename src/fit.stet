// Makes the new outline fit the limits on the whole advisory.
import ./bayed
import ./census { Census }
import ./cover
import ./geometry { CornerLimit, Polygons, hull }
import ./joining
import ./land { Land }
import ./limits { Limits }
import ./marks { Marks }
import ./people { People }
import ./simplify { simplified_ring }
import ./tighten

// The new outline, which is the usual one if that fits.
pub fn draw(
  traces: Polygons,
  lands: [Land],
  marks: Marks,
  limits: Limits,
  census: Census,
) -> Polygons {
  usual = bayed.draw(traces, lands, marks, limits.corners, census)
  if limits.check_fits(usual) { return usual }

  // Of two that warn as many people the first wins, so a patch is only cut if that warns fewer.
  detail = joining.detail(limits)
  whole = joining.fitted(bayed.draw(traces, [], marks, detail, census), limits, census)
  var tries: List<Polygons?> = [whole]
  warned = census.needlessly_warned(whole else [])
  cuts = lands.map(land => Land {
    ..land,
    holes: if is_worth_cutting(land, warned, marks, limits, census) { land.holes } else { [] },
  })

  if cuts.any(land => not land.holes.is_empty()) {
    tries.push(joining.fitted(bayed.draw(traces, cuts, marks, detail, census), limits, census))
  }

  tries.push(at_lower_limit(limits, corners => bayed.draw(traces, lands, marks, corners, census)))

  // From four corners up this always passes, so it's the last resort.
  limit = limits.for_one_polygon()
  around_all = simplified_ring(hull(traces.flat_map(trace => trace)), limit, census)
  if around_all.size <= limit { tries.push([around_all]) }

  // Joining rounds the points where edges cross, and isn't known never to cut into a cell.
  outlines =
    tries.filter_map(outline => outline).sorted_by(outline => census.needlessly_warned(outline))
  best = outlines.first_where(outline => cover.first_left_out(outline, marks) is none)
    else return [around_all]

  // Tightening goes by an estimate of the people, so it's judged again by the count.
  tight = tighten.tightened(best, marks, census)
  is_better = census.needlessly_warned(tight) < census.needlessly_warned(best)
  cover.without_spares(if is_better { tight } else { best }, marks)
}

// Each interior takes a polygon to keep out. Those that are too small to spare a fiftieth of the
// people warned, even with all the polygons that there's room for, aren't worth a second search.
fn is_worth_cutting(
  land: Land,
  warned: People,
  marks: Marks,
  limits: Limits,
  census: Census,
) -> Bool {
  land.holes.any(hole => {
    var people: People = 0
    for span in hole {
      for column in span.start..span.end {
        people += census.unmarked_in(span.row * marks.columns + column)
      }
    }

    people.units >= warned.units / 50 / limits.polygon_room()
  })
}

// The usual outline at a lower limit that fits, where the next one up doesn't.
fn at_lower_limit(limits: Limits, draw_at: fn(CornerLimit) -> Polygons) -> Polygons? {
  var low = 4, high = limits.corners
  if high <= low { return none }

  var best = draw_at(low)
  if not limits.check_fits(best) { return none }
  while high - low > 1 {
    middle = min(2 * low, low + (high - low) / 2)
    outline = draw_at(middle)
    if limits.check_fits(outline) {
      best = outline
      low = middle
    } else {
      high = middle
    }
  }

  best
}
