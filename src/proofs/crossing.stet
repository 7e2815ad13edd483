part of crossing

proof fn shared_point_is_in_both_bounds(one: Edge, other: Edge, at: Places) {
  require coincide(one, other, at)
  claim one.bounds().overlaps(other.bounds())

  // The point lies between the ends of each edge, along both axes.
  average_is_between(one.from.x, one.to.x, at.first, at.whole)
  average_is_between(one.from.y, one.to.y, at.first, at.whole)
  average_is_between(other.from.x, other.to.x, at.second, at.whole)
  average_is_between(other.from.y, other.to.y, at.second, at.whole)
}

// A point of `line` has a turn of zero, and that's an average of the turns at the edge's ends.
proof fn shared_point_is_on_the_line(edge: Edge, line: Edge, at: Places) {
  require coincide(edge, line, at)
  claim min(turn(line.from, line.to, edge.from), turn(line.from, line.to, edge.to)) <= 0
  claim max(turn(line.from, line.to, edge.from), turn(line.from, line.to, edge.to)) >= 0

  start = turn(line.from, line.to, edge.from)
  end = turn(line.from, line.to, edge.to)
  prove start * (at.whole - at.first) + end * at.first == 0
  average_is_between(start, end, at.first, at.whole)
}

proof fn unmet_edges_are_apart(one: Edge, other: Edge) {
  claim every at: Places {
    if coincide(one, other, at) { one.meets(other) }
  } by {
    shared_point_is_in_both_bounds(one, other, at)
    shared_point_is_on_the_line(one, other, at)
    shared_point_is_on_the_line(other, one, Places { ..at, first: at.second, second: at.first })
  }
}

// Two vectors that don't point the same way have no equal multiples, apart from zero.
proof fn multiples_differ(ux: Int, uy: Int, vx: Int, vy: Int, s: Int, t: Int) {
  require s >= 0, t >= 0, ux * s == vx * t, uy * s == vy * t
  require ux * vy != uy * vx or ux * vx + uy * vy < 0
  claim s == 0 and t == 0

  // The cross product settles it unless they're parallel, and then the dot product does.
  prove (ux * vy - uy * vx) * s == 0 and (ux * vy - uy * vx) * t == 0
  prove (ux * vx + uy * vy) * s == (vx * vx + vy * vy) * t
}

proof fn neighbours_share_one_corner(one: Edge, next: Edge, at: Places) {
  require one.to == next.from, not doubles_back(one.from, one.to, next.to), coincide(one, next, at)
  claim at.first == at.whole and at.second == 0

  (a, b, c) = (one.from, one.to, next.to)
  multiples_differ(a.x - b.x, a.y - b.y, c.x - b.x, c.y - b.y, at.whole - at.first, at.second)
}

proof fn neighbours_are_apart(one: Edge, next: Edge) {
  require one.to == next.from, not doubles_back(one.from, one.to, next.to)
  claim every at: Places {
    if coincide(one, next, at) { at.first == at.whole and at.second == 0 }
  } by {
    neighbours_share_one_corner(one, next, at)
  }

  claim every at: Places {
    if coincide(next, one, at) { at.first == 0 and at.second == at.whole }
  } by {
    neighbours_share_one_corner(one, next, Places { ..at, first: at.second, second: at.first })
  }
}
