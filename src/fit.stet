// Makes the new outline fit the limits on the whole advisory.
import ./bayed
import ./census { Census }
import ./cover
import ./geometry { CornerLimit, Point }
import ./ladder
import ./land { Land }
import ./legacy
import ./limits { Limits }
import ./marks { Marks }
import ./shares
import ./simplify { bayed_outline }

type Polygons = List<List<Point>>

// The rings that polygons are drawn around keep this many corners, or the limit if that's more.
const detail = 64

// The new outline, which is the usual one if that fits.
pub fn draw(
  traces: [List<Point>],
  lands: [Land],
  marks: Marks,
  limits: Limits,
  census: Census,
) -> Polygons {
  usual = bayed.draw(traces, lands, marks, limits.corners, census)
  if limits.has_room_for(usual) { return usual }

  // From four corners up this always passes, so it's the last resort.
  limit = limits.for_one_polygon()
  around_all = bayed_outline(legacy.hull(traces.flat_map(trace => trace)), limit, census)
  shared = with_shares(bayed.draw(traces, lands, marks, max(limit, detail), census), limits, census)
  lower = at_lower_limit(limits, corners => bayed.draw(traces, lands, marks, corners, census))
  tries = [shared, lower, some([around_all])]
    .filter_map(outline => outline)
    .filter(outline => outline.all(ring => ring.size <= limit))
  best = tries.min_by(outline => census.needlessly_warned(outline)) else [around_all]
  cover.without_spares(best, marks)
}

// A polygon around each ring, with its share of the corners.
fn with_shares(rings: Polygons, limits: Limits, census: Census) -> Polygons? {
  if limits.polygons is some(most) and rings.size > most { return none }

  ladders = rings.map(ring => ladder.around(ring, limits.for_one_polygon(), census))
  levels = try shares.share_out(ladders, limits.total else Int.max_value())
  List.filled_by(ladders.size, at => ladders[at][levels[at]].ring)
}

// The usual outline at a lower limit that fits, where the next one up doesn't.
fn at_lower_limit(limits: Limits, draw_at: fn(CornerLimit) -> Polygons) -> Polygons? {
  var low = 4, high = limits.corners
  if high <= low { return none }

  var best = draw_at(low)
  if not limits.has_room_for(best) { return none }
  while high - low > 1 {
    middle = min(2 * low, low + (high - low) / 2)
    outline = draw_at(middle)
    if limits.has_room_for(outline) {
      best = outline
      low = middle
    } else {
      high = middle
    }
  }

  best
}
