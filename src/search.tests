import ./crossing
import ./geometry { edge_at, turn }
import ./legacy
import ./samples { scattered, settled }

// A small patch once grew into this pentagon, and got no further.
test "a pentagon that has outgrown its patch can still lose a corner" {
  corners =
    [(646, 371), (915, 640), (657, 1061), (325, 1051), (308, 601)].map(((x, y)) => Point { x, y })
  stretches = List.filled_by(5, i => Stretch {
    a: corners[i],
    b: corners[(i + 1) % 5],
    c: corners[(i + 2) % 5],
    d: corners[(i + 3) % 5],
  })

  reach = reach_around(Bounds { west: 550, south: 525, east: 825, north: 750 })
  expect stretches.any(stretch => stretch.join(reach) is not none)
}

// A corner, with its place in the trace, which breaks ties in a ring of just one section.
data ModelCorner { position: Int, point: Point, is_inland: Bool }

// The same search with no heap, tree or cache. Each round prices every change afresh, and tries the
// whole ring for crossings.
fn model_outline(trace: [Point], limit: Int, census: Census, inland: Set<Point>) -> List<Point> {
  start = outward.open_pinches(trace)
  var bounds = edge_at(start, 0).bounds()
  for i in 0..start.size { bounds = bounds.around(edge_at(start, i).bounds()) }

  var ring = List.filled_by(start.size, i => ModelCorner {
    position: i,
    point: start[i],
    is_inland: inland.has(trace[i]),
  })

  while ring.size > 3 {
    changes =
      model_changes(ring, reach_around(bounds), price.area_price(start, bounds, census), census)
    (_, next) = changes.first_where(((change, after)) => {
      (ring.size > limit or change.area == 0)
        and after.all(corner => census.grid().has(corner.point))
        and crossing.check_is_simple(after.map(corner => corner.point))
    }) else break

    ring = next
  }

  ring.map(corner => corner.point)
}

// Each change with the ring that it would leave, from the cheapest up.
fn model_changes(
  ring: [ModelCorner],
  reach: Bounds,
  area_price: F64,
  census: Census,
) -> List<(Change, List<ModelCorner>)> {
  var changes = List<(Change, List<ModelCorner>)>()
  for at, corner in ring {
    [a, b, c, d] = [-1, 0, 1, 2].map(step => ring[(at + step).floor_mod(ring.size)].point)
      else panic("there are four")
    stretch = Stretch { a, b, c, d }
    for (candidate, weight) in [(stretch.bridge(), 1.0), (stretch.join(reach), price.join_weight)] {
      tip = candidate else continue
      area = -turn(a, b, tip) - turn(b, c, tip) - turn(c, d, tip)
      people = people_west_of([a, tip, d], census) - people_west_of([a, b, c, d], census)
      place_weight = if corner.is_inland { price.interior_weight } else { 1.0 }
      cost = if area == 0 { 0.0 } else { place_weight * weight * (people + area_price * F64(area)) }

      var after = copy ring
      after[at].point = tip
      after[at].is_inland = ring[(at + 1) % ring.size].is_inland
      after.remove((at + 1) % ring.size)
      changes.push((Change { position: corner.position, version: 0, tip, area, cost }, after))
    }
  }

  changes.sorted_by(((change, _)) => (change.cost, change.position, change.tip.x, change.tip.y))
}

fn people_west_of(path: [Point], census: Census) -> F64 {
  var people = 0.0
  for i in 1..path.size {
    people += census.west_of(Edge { from: path[i - 1], to: path[i] })
  }

  people
}

test "the search always makes the cheapest change that keeps the ring simple and on the grid" (
  seed: Int,
  extra: u8,
) {
  marks = scattered(seed, 10)
  census = Census(marks, settled(seed, marks))
  (limit, halves_inland) = (3 + Int(extra) % 16, each(0, 1))
  for trace in legacy.trace(marks) {
    inland = Set.of(trace[..halves_inland * trace.size / 2])
    var search = Search(trace, census.grid(), census, inland)
    search.reduce(limit, census)
    ring = search.points()
    model = model_outline(trace, limit, census, inland)
    first = model.find(ring[0]) else 0
    expect ring == model[first..] + model[..first]
  }
}
