// The check that a polygon is simple, which means that it doesn't cross or touch itself.
part proofs/crossing

import ./geometry { Edge, Point, doubles_back, edge_at, turn }
import ./proofs/averages { average_is_between }

// A place on each of two edges: first / whole of the way along one, and second / whole along the
// other. Edges between whole points can only meet at such fractions.
pub spec data Places { first: Int, second: Int, whole: Int }

pub spec fn coincide(one: Edge, other: Edge, at: Places) -> Bool {
  at.whole > 0
    and 0 <= at.first <= at.whole
    and 0 <= at.second <= at.whole
    and one.from.x * (at.whole - at.first) + one.to.x * at.first
      == other.from.x * (at.whole - at.second) + other.to.x * at.second
    and one.from.y * (at.whole - at.first) + one.to.y * at.first
      == other.from.y * (at.whole - at.second) + other.to.y * at.second
}

pub spec fn side(ring: [Point], index: Int) -> Edge {
  require 0 <= index < ring.size

  Edge { from: ring[index], to: ring[(index + 1) % ring.size] }
}

// The only point that two sides share is where one ends and the next begins.
pub spec fn sides_stay_apart(ring: [Point], i: Int, j: Int) -> Bool {
  require 0 <= i < j < ring.size

  every at: Places {
    if coincide(side(ring, i), side(ring, j), at) {
      (j == i + 1 and at.first == at.whole and at.second == 0)
        or (i == 0 and j == ring.size - 1 and at.first == 0 and at.second == at.whole)
    }
  }
}

pub spec fn is_simple(ring: [Point]) -> Bool {
  ring.size >= 3 and every j in 0..ring.size {
    every i in 0..j { sides_stay_apart(ring, i, j) }
  }
}

// This refuses no good polygon, since that could leave the agency with no advisory.
pub fn check_is_simple(ring: [Point]) -> Bool {
  claim result == is_simple(ring)

  if ring.size < 3 { return false }
  for j in 0..ring.size {
    for i in 0..j {
      if sides_clash(ring, i, j) { return false }
    }
  }

  true
}

fn sides_clash(ring: [Point], i: Int, j: Int) -> Bool {
  require 0 <= i < j < ring.size, ring.size >= 3
  claim result == not sides_stay_apart(ring, i, j)

  earlier = edge_at(ring, i)
  later = edge_at(ring, j)
  if j == i + 1 {
    proof neighbours_overlap_if_doubled_back(earlier, later)
    doubles_back(earlier.from, earlier.to, later.to)
  } else if i == 0 and j == ring.size - 1 {
    proof neighbours_overlap_if_doubled_back(later, earlier)
    doubles_back(later.from, later.to, earlier.to)
  } else {
    proof edges_meet_if_they_share_a_point(earlier, later)
    earlier.meets(later)
  }
}
