// Moves an outline's corners to coordinates with few decimals. An outline is returned as it was
// drawn if it needs no change, or if none is found. In that case it goes on to fail the check.
import ./cover
import ./fit
import ./frame { Frame, last_place }
import ./geometry { Point, Polygons, ring_area, ring_bounds }
import ./groups
import ./land { Cuts }
import ./lattice { Lattice, Outline, steps }
import ./limits { DecimalLimit, Limits, is_each_within }
import ./marked_ground { MarkedGround }
import ./marks { Marks, grid_bounds }
import ./mesh { Mesh, decimal_lattice }
import ./raster { Span }
import ./simplify { simplified_ring }
import ./snap
import ./survey { Survey }
import ./wrap

pub spec fn is_unchanged_if_short(
  outline: Outline,
  drawn: Polygons,
  frame: Frame,
  limit: DecimalLimit?,
) -> Bool {
  not frame.has_short_corners(Outline { rings: drawn }, limit)
    or outline == Outline { rings: drawn }
}

// Each polygon is wrapped in a convex one with no more corners, which may go beyond the grid.
pub fn old_outline(drawn: Polygons, frame: Frame, limit: DecimalLimit?) -> Outline {
  claim is_unchanged_if_short(result, drawn, frame, limit)

  usual = Outline { rings: drawn }
  decimals = limit else return usual
  if frame.check_has_short_corners(usual, limit) { return usual }

  var reach = grid_bounds(frame.columns, frame.rows)
  for ring in drawn { reach = reach.around(ring_bounds(ring)) }
  lattice = decimal_lattice(frame, reach, decimals, last_place(decimals)) else return usual
  Outline { rings: drawn.map(ring => wrap.wrapped(ring, lattice)), lattice }
}

// The new outline's last stage, after which it's within half a cell of the grid. `drawn` is what
// `fit.draw_to_fit` made of the same survey and cuts.
pub fn new_outline(
  drawn: Polygons,
  survey: Survey,
  cuts: Cuts,
  frame: Frame,
  limits: Limits,
) -> Outline {
  claim is_unchanged_if_short(result, drawn, frame, limits.decimals)

  usual = Outline { rings: drawn }
  decimals = limits.decimals else return usual
  if frame.check_has_short_corners(usual, decimals) { return usual }

  marked = ring_bounds(survey.traces.flat_map(trace => trace))
  mesh = Mesh.for_marks(marked, frame, decimals) else return usual
  var tries = List<Polygons?>()

  // The pieces of a cut patch grow into its interior, so whether the cuts pay is judged again.
  // Of two that warn as many people, the first wins.
  if cuts is not :no_cuts {
    whole = fit.draw_to_fit(survey, :no_cuts, limits)
    tries.push(move_outline(whole, survey, :no_cuts, limits, mesh))
  }

  tries.push(move_outline(drawn, survey, cuts, limits, mesh))
  found = tries.filter_map(rings => rings)
  best =
    found.min_by(rings => survey.census.needlessly_warned(rings, mesh.lattice)) else return usual
  Outline { rings: best, lattice: mesh.lattice }
}

// The polygons on the mesh, within the limits. If triangles gain more corners than there's room
// for, the outline is drawn again with that many to spare.
fn move_outline(
  drawn: Polygons,
  survey: Survey,
  cuts: Cuts,
  limits: Limits,
  mesh: Mesh,
) -> Polygons? {
  var source = copy drawn, room = drawn.sum(ring => ring.size)
  loop {
    moved = source.filter_map(ring => move_polygon(ring, survey, mesh))
    rings = cover.without_spares(moved, survey.marks, mesh.lattice)
    if not is_each_within(rings, limits.corners) { return none }

    excess = rings.sum(ring => ring.size) - (limits.total else return rings)
    if excess <= 0 { return rings }
    if room <= 4 { return none }
    room = max(room - excess, 4)
    source = fit.draw_to_fit(survey, cuts, Limits { ..limits, total: room })
  }
}

// A polygon on the mesh that holds all the marked cells that the drawn one does, or none if that
// holds none. Only a triangle may gain a corner.
fn move_polygon(drawn: [Point], survey: Survey, mesh: Mesh) -> List<Point>? {
  Survey { marks, census, .. } = survey
  held = held_marks(drawn, steps, marks)
  var extent = (try held.first()).bounds()
  for span in held { extent = extent.around(span.bounds()) }
  rectangle = mesh.around(extent).corners()

  // Where the mesh is too coarse for the polygon, the search takes off its finest details.
  cells = MarkedGround(held, span => mesh.lattice.around(span.bounds()))
  var ring = copy drawn
  loop {
    var found = snap.snapped(ring, cells, mesh, census)
    found.retain(short => holds_all(held_marks(short, mesh.lattice, marks), held))
    found.sort_by(short => (census.needlessly_warned([short], mesh.lattice), ring_area(short)))
    if found.first() is some(short) {
      is_worse = drawn.size > 3
        and census.needlessly_warned([short], mesh.lattice)
          > census.needlessly_warned([rectangle], mesh.lattice)
      return if is_worse { rectangle } else { short }
    }

    if ring.size <= 4 { return rectangle }
    ring = simplified_ring(ring, ring.size - ring.size.ceil_div(8), census)
  }
}

// The marked cells that are wholly inside the ring, from the south-west.
fn held_marks(ring: [Point], lattice: Lattice, marks: Marks) -> List<Span> {
  var held = List<Span>()
  for span in cover.held_spans(ring, marks.columns, marks.rows, lattice) {
    groups.add_spans(edit held, span, marks, true)
  }

  held
}

fn holds_all(spans: [Span], others: [Span]) -> Bool {
  others.all(other => {
    at = spans.partition_point(span => (span.row, span.end) < (other.row, other.end))
    spans.get(at) is some(span) and span.row == other.row and span.start <= other.start
  })
}
