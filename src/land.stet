// Decides which interiors are large, and so what ground the new outline has to cover.
import ./groups { Group }
import ./marks { Marks }
import ./people { People }

// Ground that's drawn as one. It's a patch, with its interiors that aren't large and whatever is
// within those. So any hole that it has is a large interior.
pub data Land { cells: Group, holes: List<Group> }

// Where a drawing may cut. The list has all of the grid's land, including any that has no holes.
pub type Cuts = no_cuts | at_holes_of(List<Land>)

pub fn cuts_for_large_interiors(marks: Marks, population: [People]) -> Cuts {
  interiors = groups.interiors(marks)
  if interiors.is_empty() { return :no_cuts }

  // The cell just west of an interior's first span is in the patch that directly surrounds it.
  by_start = Map.of_pairs(
    List.filled_by(interiors.size, i => ((interiors[i][0].row, interiors[i][0].start), i))
  )
  var filled = copy marks, large = Map<(Int, Int), Group>()
  for patch in groups.patches(marks) {
    at_risk = people_in(patch, marks, population)
    for span in patch {
      at = by_start.get((span.row, span.end)) else continue
      if is_large(people_in(interiors[at], marks, population), at_risk) {
        large[(span.row, span.end)] = interiors[at]
      } else {
        groups.mark(edit filled, interiors[at])
      }
    }
  }

  if large.is_empty() { return :no_cuts }
  lands = groups.patches(filled)
    .map(cells => Land { cells, holes: cells.filter_map(span => large.get((span.row, span.end))) })
  :at_holes_of(lands)
}

fn is_large(interior: People, at_risk: People) -> Bool {
  claim result == (interior.units > 0 and 10 * interior.units >= at_risk.units)

  interior > 0 and interior.units >= at_risk.units.ceil_div(10)
}

fn people_in(group: Group, marks: Marks, population: [People]) -> People {
  var total: People = 0
  for span in group {
    for column in span.start..span.end { total += population[span.row * marks.columns + column] }
  }

  total
}
