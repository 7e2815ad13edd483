part of crossing

proof fn shared_point_is_in_both_bounds(one: Edge, other: Edge, at: Places) {
  require coincide(one, other, at)
  claim one.bounds().overlaps(other.bounds())

  // The point lies between the ends of each edge, along both axes.
  average_is_between(one.from.x, one.to.x, at.first, at.whole)
  average_is_between(one.from.y, one.to.y, at.first, at.whole)

  // The same goes for the other edge.
  average_is_between(other.from.x, other.to.x, at.second, at.whole)
  average_is_between(other.from.y, other.to.y, at.second, at.whole)
}

// A point of `line` has a turn of zero, and that's an average of the turns at the edge's ends.
proof fn shared_point_is_on_the_line(edge: Edge, line: Edge, at: Places) {
  require coincide(edge, line, at)
  claim min(turn(line.from, line.to, edge.from), turn(line.from, line.to, edge.to)) <= 0
  claim max(turn(line.from, line.to, edge.from), turn(line.from, line.to, edge.to)) >= 0

  start = turn(line.from, line.to, edge.from)
  end = turn(line.from, line.to, edge.to)
  prove start * (at.whole - at.first) + end * at.first == 0
  average_is_between(start, end, at.first, at.whole)
}

spec fn swapped(at: Places) -> Places { Places { ..at, first: at.second, second: at.first } }

// The distance between two points, going along the axes.
spec fn distance(from: Point, to: Point) -> Int { (to.x - from.x).abs() + (to.y - from.y).abs() }

spec fn is_on(point: Point, edge: Edge) -> Bool {
  turn(edge.from, edge.to, point) == 0
    and min(edge.from.x, edge.to.x) <= point.x <= max(edge.from.x, edge.to.x)
    and min(edge.from.y, edge.to.y) <= point.y <= max(edge.from.y, edge.to.y)
}

// Two vectors that point the same way are equal once each is scaled by the other's length.
proof fn multiples_agree(ux: Int, uy: Int, vx: Int, vy: Int) {
  require ux * vy == uy * vx, ux * vx + uy * vy >= 0
  claim ux * (vx.abs() + vy.abs()) == vx * (ux.abs() + uy.abs())
  claim uy * (vx.abs() + vy.abs()) == vy * (ux.abs() + uy.abs())
}

proof fn end_on_edge_is_shared(edge: Edge, other: Edge, point: Point) {
  require point == other.from or point == other.to, is_on(point, edge)
  claim any at: Places { coincide(edge, other, at) }
  claim any at: Places { coincide(other, edge, at) }

  (a, b) = (edge.from, edge.to)
  whole = max(distance(a, b), 1)
  at = Places {
    first: distance(a, point),
    second: if point == other.from { 0 } else { whole },
    whole,
  }

  multiples_agree(b.x - a.x, b.y - a.y, point.x - a.x, point.y - a.y)
  prove coincide(edge, other, at) and coincide(other, edge, swapped(at))
}

// Each edge's ends are on opposite sides of the other, and their turns say where the two cross.
proof fn slanted_edges_share_a_point(one: Edge, other: Edge) {
  require one.meets(other)
  require turn(other.from, other.to, one.from) != turn(other.from, other.to, one.to)
  claim any at: Places { coincide(one, other, at) }

  start = turn(other.from, other.to, one.from)
  whole = start - turn(other.from, other.to, one.to)
  second = -turn(one.from, one.to, other.from)
  if whole > 0 {
    prove coincide(one, other, Places { first: start, second, whole })
  } else {
    prove coincide(one, other, Places { first: -start, second: -second, whole: -whole })
  }
}

proof fn parallel_edges_meet_at_an_end(one: Edge, other: Edge) {
  require one.meets(other)
  require turn(other.from, other.to, one.from) == turn(other.from, other.to, one.to)
  claim is_on(other.from, one)
    or is_on(other.to, one)
    or is_on(one.from, other)
    or is_on(one.to, other)

  // All four ends are on one line, so they're in the same order along both axes.
  between_on_both_axes(one, other.from)
  between_on_both_axes(one, other.to)
  between_on_both_axes(other, one.from)
  between_on_both_axes(other, one.to)
}

// On a line that isn't level or upright, going east always goes north, or else always south.
proof fn between_on_both_axes(edge: Edge, point: Point) {
  require turn(edge.from, edge.to, point) == 0

  spec (run, rise) = (edge.to.x - edge.from.x, edge.to.y - edge.from.y)
  claim run.sign() * (point.y - edge.from.y).sign() == rise.sign() * (point.x - edge.from.x).sign()
  claim run.sign() * (point.y - edge.to.y).sign() == rise.sign() * (point.x - edge.to.x).sign()
}

proof fn edges_meet_if_they_share_a_point(one: Edge, other: Edge) {
  claim one.meets(other) == any at: Places { coincide(one, other, at) }

  prove every at: Places {
    if coincide(one, other, at) { one.meets(other) }
  } by {
    shared_point_is_in_both_bounds(one, other, at)
    shared_point_is_on_the_line(one, other, at)
    shared_point_is_on_the_line(other, one, swapped(at))
  }

  if not one.meets(other) { return }
  if turn(other.from, other.to, one.from) != turn(other.from, other.to, one.to) {
    slanted_edges_share_a_point(one, other)
    return
  }

  // Parallel edges that meet have one of their four ends in common.
  parallel_edges_meet_at_an_end(one, other)
  if is_on(other.from, one) { end_on_edge_is_shared(one, other, other.from) }
  if is_on(other.to, one) { end_on_edge_is_shared(one, other, other.to) }
  if is_on(one.from, other) { end_on_edge_is_shared(other, one, one.from) }
  if is_on(one.to, other) { end_on_edge_is_shared(other, one, one.to) }
}

// Two vectors that don't point the same way have no equal multiples, apart from zero.
proof fn multiples_differ(ux: Int, uy: Int, vx: Int, vy: Int, s: Int, t: Int) {
  require s >= 0, t >= 0, ux * s == vx * t, uy * s == vy * t
  require ux * vy != uy * vx or ux * vx + uy * vy < 0
  claim s == 0 and t == 0

  // The cross product settles it unless they're parallel, and then the dot product does.
  prove (ux * vy - uy * vx) * s == 0 and (ux * vy - uy * vx) * t == 0
  prove (ux * vx + uy * vy) * s == (vx * vx + vy * vy) * t
}

proof fn neighbours_share_one_corner(one: Edge, next: Edge, at: Places) {
  require one.to == next.from, not doubles_back(one.from, one.to, next.to), coincide(one, next, at)
  claim at.first == at.whole and at.second == 0

  (a, b, c) = (one.from, one.to, next.to)
  multiples_differ(a.x - b.x, a.y - b.y, c.x - b.x, c.y - b.y, at.whole - at.first, at.second)
}

proof fn neighbours_overlap_if_doubled_back(one: Edge, next: Edge) {
  require one.to == next.from
  claim doubles_back(one.from, one.to, next.to) != every at: Places {
    if coincide(one, next, at) { at.first == at.whole and at.second == 0 }
  }

  claim doubles_back(one.from, one.to, next.to) != every at: Places {
    if coincide(next, one, at) { at.first == 0 and at.second == at.whole }
  }

  (a, b, c) = (one.from, one.to, next.to)
  if doubles_back(a, b, c) {
    multiples_agree(a.x - b.x, a.y - b.y, c.x - b.x, c.y - b.y)
    whole = distance(b, a) + distance(b, c) + 1
    at = Places {
      first: whole - distance(b, c),
      second: if a == b and b == c { 1 } else { distance(b, a) },
      whole,
    }

    prove coincide(one, next, at) and coincide(next, one, swapped(at))
  } else {
    neighbours_are_apart(one, next)
  }
}

proof fn neighbours_are_apart(one: Edge, next: Edge) {
  require one.to == next.from, not doubles_back(one.from, one.to, next.to)
  claim every at: Places {
    if coincide(one, next, at) { at.first == at.whole and at.second == 0 }
  } by {
    neighbours_share_one_corner(one, next, at)
  }

  claim every at: Places {
    if coincide(next, one, at) { at.first == 0 and at.second == at.whole }
  } by {
    neighbours_share_one_corner(one, next, Places { ..at, first: at.second, second: at.first })
  }
}
