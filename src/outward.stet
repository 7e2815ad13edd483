// The changes that take one corner off a counterclockwise ring and only ever add ground to it.
//
// Each replaces the corners b and c, on a stretch a, b, c, d, with a single tip that's on the outer
// side of all three edges. The ring gains the three triangles between those edges and the tip. So
// if it's still simple afterward, it holds all that it held before.
import ./geometry { Bounds, Point, corners_beside, turn }

pub data Stretch { a: Point, b: Point, c: Point, d: Point }

// Twice the area that the tip adds, or none if it would cut any off.
pub fn Stretch.added_area(self, tip: Point) -> Int? {
  turns = [turn(@a, @b, tip), turn(@b, @c, tip), turn(@c, @d, tip)]
  if turns.all(area => area <= 0) { -turns.sum() } else { none }
}

// Fills the notch at b, by going straight from a to c.
pub fn Stretch.bridge(self) -> Point? {
  claim if result is some(tip) { @added_area(tip) is not none }

  if turn(@a, @b, @c) <= 0 { @c } else { none }
}

// Drops the middle edge, by following the other two until they meet, within `reach`.
pub fn Stretch.join(self, reach: Bounds) -> Point? {
  claim if result is some(tip) { @added_area(tip) is not none }

  convergence = turn(@a, @b, @d) - turn(@a, @b, @c)
  if convergence == 0 { return none }

  along = F64(turn(@b, @c, @d)) / F64(convergence)
  x = try (F64(@b.x) + along * F64(@b.x - @a.x)).round().to_int()
  y = try (F64(@b.y) + along * F64(@b.y - @a.y)).round().to_int()
  if not (reach.west <= x <= reach.east and reach.south <= y <= reach.north) { return none }

  // The lines seldom meet at a whole step. The sharper their angle, the further off the next one
  // is.
  near = Point { x, y }
  @best_tip(near, 1) else @best_tip(near, 4)
}

fn Stretch.best_tip(self, near: Point, radius: Int) -> Point? {
  claim if result is some(tip) { @added_area(tip) is not none }

  var best: Point? = none, least = Int.max_value()
  for y in near.y - radius..=near.y + radius {
    for x in near.x - radius..=near.x + radius {
      tip = Point { x, y }
      if @added_area(tip) is some(area) and area < least {
        best = tip
        least = area
      }
    }
  }

  best
}

// A trace passes twice through the corner that two diagonal cells share. This moves each of those
// passes one step into the empty cell beside it, which leaves the ring simple.
pub fn open_pinches(trace: [Point]) -> List<Point> {
  var passes = Map<Point, Int>()
  for point in trace { passes.increment(point) }

  List.filled_by(trace.size, i => {
    point = trace[i]
    if passes[point] == 1 { return point }

    (before, after) = corners_beside(trace, i)
    Point {
      x: point.x + (before.x - point.x).sign() + (after.x - point.x).sign(),
      y: point.y + (before.y - point.y).sign() + (after.y - point.y).sign(),
    }
  })
}
