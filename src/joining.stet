// Decides which rings are joined. It joins the neighbours that lose the least by it, round after
// round, and keeps the stage whose polygons cost the least with their shares of the corners.
import ./census { Census }
import ./geometry { CornerLimit, Point, Polygons, hull }
import ./ladder { Ladder }
import ./limits { Limits }
import ./neck
import ./neighbours
import ./price
import ./shares
import ./simplify { simplified_ring }

// Up to this many parts, a round makes one join.
const few_parts = 16

// The corners that a ring keeps while it may still be joined.
pub fn detail(limits: Limits) -> CornerLimit { max(limits.for_one_polygon(), 64) }

// Returns polygons that hold the rings and keep the limits. From four corners up there are some.
pub fn join_and_share(given: Polygons, limits: Limits, census: Census) -> Polygons? {
  rings = gathered(given, limits, census)
  var stage = Stage {
    limits,
    parts: List.filled_by(rings.size, id => Part(id, rings[id], limits, census)),
    next_id: rings.size,
  }

  var best: Polygons? = none, least = F64.infinity()
  loop {
    if stage.shared_out() is some((cost, polygons)) {
      if cost <= least {
        best = polygons
        least = cost
      } else if stage.parts.size > few_parts and cost > 1.1 * least {
        return best  // Among many parts, luck evens out, and more joins would only cost more.
      }
    }

    if stage.parts.size <= 1 { return best }
    stage.join_some(census)
  }
}

// While there are many more rings than there's room for, they're joined by what one convex hull
// around both would add, which is much quicker to judge.
fn gathered(take rings: Polygons, limits: Limits, census: Census) -> Polygons {
  room = limits.polygon_room()
  while rings.size - room > max(room / 4, few_parts) {
    hulls = rings.map(ring => hull(ring))
    costs = rings.map(ring => price.of_polygon(ring, census))
    offers = neighbours.pairs(rings).map(((one, other)) => {
      both = price.of_polygon(hull(hulls[one] + hulls[other]), census)
      Offer { loss: both - costs[one] - costs[other], one, other }
    })

    for offer in best_offers(offers, offers.size / 3) {
      // Specks need less detail than a shore that they're joined to.
      (one, other) = (rings[offer.one], rings[offer.other])
      kept = max(max(one.size, other.size), max(limits.for_one_polygon(), 16))
      rings[offer.one] = simplified_ring(neck.join(one, other, census), kept, census)
      rings[offer.other].clear()
    }

    rings.retain(ring => not ring.is_empty())
  }

  rings
}

// What one polygon is drawn around. No two have had the same id.
type Part { id: Int, ring: List<Point>, ladder: Ladder }

fn Part.new(id: Int, take ring: List<Point>, limits: Limits, census: Census) -> Part {
  Part { id, ladder: ladder.around(ring, limits.for_one_polygon(), census), ring }
}

fn Part.cost_at(self, rate: F64) -> F64 { ladder.cost_at(@ladder, rate) }

type Stage {
  limits: Limits,
  parts: List<Part>,
  next_id: Int,
  joins: Map<(Int, Int), Part> = Map(),  // what two neighbours would become, by their ids
}

fn Stage.total(self) -> Int { @limits.total else Int.max_value() }

// The cost of this stage's polygons, and the polygons, if they can keep the limits.
fn Stage.shared_out(self) -> (F64, Polygons)? {
  if @limits.polygons is some(most) and @parts.size > most { return none }

  rungs = try shares.share_out(@parts.map(part => part.ladder), @total())
  (rungs.sum(rung => rung.cost), rungs.map(rung => rung.ring))
}

// A join frees corners or needs more, and they're worth what they'd save in the other polygons.
fn Stage.join_some(edit self, census: Census) {
  // Until joins have freed some, the rate would be that of the best corner of all, which would make
  // the largest bay look worthless.
  rate = shares.corner_rate(@parts.map(part => part.ladder), max(@total(), 5 * @parts.size))
  var offers = List<Offer>()
  for (i, j) in neighbours.pairs(@parts.map(part => part.ring)) {
    key = (@parts[i].id, @parts[j].id)
    if not @joins.has(key) {
      ring =
        simplified_ring(neck.join(@parts[i].ring, @parts[j].ring, census), detail(@limits), census)
      @joins[key] = Part(@next_id, ring, @limits, census)
      @next_id += 1
    }

    loss = @joins[key].cost_at(rate) - @parts[i].cost_at(rate) - @parts[j].cost_at(rate)
    offers.push(Offer { loss, one: key.0, other: key.1 })
  }

  // That's only an estimate, so among few parts each join is tried with the corners shared afresh.
  // It's too soon for that while only triangles would fit, since more joins are still to come.
  if @parts.size <= few_parts and 4 * (@parts.size - 1) <= @total() {
    tried = offers.filter_map(offer => @cost_after(offer).map(loss => Offer { ..offer, loss }))
    if not tried.is_empty() { offers = tried }
  }

  var gone = Set<Int>()
  for offer in best_offers(offers, @parts.size.ceil_div(few_parts)) {
    gone.extend([offer.one, offer.other])
    @parts.push(@joins[(offer.one, offer.other)])
  }

  @parts.retain(part => not gone.has(part.id))
  @joins.retain(((one, other), _) => not gone.has(one) and not gone.has(other))
}

fn Stage.cost_after(self, offer: Offer) -> F64? {
  var parts = @parts.filter(part => part.id != offer.one and part.id != offer.other)
  parts.push(@joins[(offer.one, offer.other)])
  rungs = try shares.share_out(parts.map(part => part.ladder), @total())
  rungs.sum(rung => rung.cost)
}

type Offer { loss: F64, one: Int, other: Int }

// Those of the best few offers that share no part with a better one that's taken.
fn best_offers(offers: [Offer], count: Int) -> List<Offer> {
  var taken = List<Offer>(), gone = Set<Int>()
  for offer in offers.sorted_by(each => each.loss).first_items(count) {
    if gone.has(offer.one) or gone.has(offer.other) { continue }
    gone.extend([offer.one, offer.other])
    taken.push(offer)
  }

  taken
}
