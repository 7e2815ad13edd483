// Finds the rings that are near each other, without trying every pair.
import ./geometry { Polygons }

// A Z-order curve passes close points one after another, except where it jumps. Shifted by a third
// and two thirds of its whole width, it jumps in other places.
const shifts = [0, 0x155_5555, 0x2aa_aaaa]

// Returns pairs of indexes, with the lower first. They link all the rings together.
pub fn pairs(rings: Polygons) -> List<(Int, Int)> {
  reach = if rings.size <= 6 { 3 } else { 1 }  // Among a few rings, more pairs cost little.
  var found = Set<(Int, Int)>()
  for shift in shifts {
    var visits = List<(Int, Int)>()
    for at, ring in rings {
      for point in ring {
        visits.push((spread(point.x + shift) | (spread(point.y + shift) << 1), at))
      }
    }

    visits.sort_by_int(visit => visit.0)
    visits.dedup_by(visit => visit.1)
    for i, (_, one) in visits {
      for _, (_, other) in visits[i + 1..].first_items(reach) {
        if one != other { found.add((min(one, other), max(one, other))) }
      }
    }
  }

  found.keys()
}

// Puts a zero between each two of the number's bits.
fn spread(number: Int) -> Int {
  var bits = (number | (number << 16)) & 0x0000_ffff_0000_ffff
  bits = (bits | (bits << 8)) & 0x00ff_00ff_00ff_00ff
  bits = (bits | (bits << 4)) & 0x0f0f_0f0f_0f0f_0f0f
  bits = (bits | (bits << 2)) & 0x3333_3333_3333_3333
  (bits | (bits << 1)) & 0x5555_5555_5555_5555
}
