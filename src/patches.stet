// The new outline's first stage. Each patch is drawn as one polygon, or as several if that keeps
// the people of a large interior out.
import ./census { Census }
import ./cover
import ./cut
import ./geometry { CornerLimit, Point, Polygons }
import ./land { Cuts, Land }
import ./limits { is_each_within }
import ./marks { Marks }
import ./simplify { simplified_patch, simplified_ring }
import ./survey { Survey }
import ./tally { Tally }

// The usual outline, which takes no account of the limits on the whole advisory.
pub fn draw_each(survey: Survey, cuts: Cuts, limit: CornerLimit) -> Polygons {
  Survey { marks, census, traces, .. } = survey
  wholes = traces.map(trace => simplified_patch(trace, limit, census))
  uncut = cover.without_spares(wholes, marks)
  :at_holes_of(lands) = cuts else return uncut

  // A trace starts at its patch's first cell. Land within an interior has none yet.
  by_start = Map.of_pairs(List.filled_by(traces.size, i => (traces[i][0], i)))
  drawings = lands.map(land => {
    start = land.cells[0].bounds().corners()[0]
    Drawing {
      whole: if by_start.get(start) is some(i) {
        wholes[i]
      } else {
        simplified_patch(cut.trace(land.cells), limit, census)
      },
      pieces: draw_pieces(land, limit, census),
    }
  })

  // The cuts were judged one at a time, and with spare polygons, so the outcome is judged again.
  with_cuts = cover.without_spares(keep_useful_cuts(drawings, marks, census), marks)
  if is_each_within(with_cuts, limit)
      and census.needlessly_warned(with_cuts) < census.needlessly_warned(uncut) {
    with_cuts
  } else {
    uncut
  }
}

// One land's polygon, and those that may stand in for it.
data Drawing { whole: List<Point>, pieces: Polygons? }

fn Drawing.polygons(self) -> Polygons { @pieces else [@whole] }

// The land's pieces, cut in the direction that warns fewer people.
fn draw_pieces(land: Land, limit: CornerLimit, census: Census) -> Polygons? {
  if land.holes.is_empty() { return none }

  var inland = Set<Point>()
  for hole in land.holes {
    for span in hole { inland.extend(span.bounds().corners()) }
  }

  var ways = cut.Direction.all.map(direction => {
    cut.trace_pieces(land.cells, direction)
      .map(trace => simplified_ring(trace, limit, census, inland))
  })

  ways.retain(pieces => is_each_within(pieces, limit))
  ways.min_by(pieces => census.needlessly_warned(pieces))
}

// Starts with every cut, and undoes those that spare nobody, given what the other polygons warn.
// Inner land goes first, since a cut around it may only pay if that land is cut too.
fn keep_useful_cuts(take drawings: List<Drawing>, marks: Marks, census: Census) -> Polygons {
  var tally = Tally(marks)
  for drawing in drawings { tally.add(drawing.polygons(), census) }

  // A polygon that's whole again may warn the people whom a neighbour's cut had spared.
  var has_changed = true
  while has_changed {
    has_changed = false
    for at in reverse 0..drawings.size {
      if drawings[at].undo_useless_cut(edit tally, census) { has_changed = true }
    }
  }

  drawings.flat_map(drawing => drawing.polygons())
}

fn Drawing.undo_useless_cut(edit self, edit tally: Tally, census: Census) -> Bool {
  pieces = @pieces else return false
  warned_if_cut = tally.warned
  tally.remove(pieces, census)
  tally.add([@whole], census)
  if tally.warned <= warned_if_cut {
    @pieces = none
    return true
  }

  tally.remove([@whole], census)
  tally.add(pieces, census)
  false
}
