// Runs the program's drawing for tests, either whole or up to one of the new outline's stages.
import ./advisory { Advisory, Verdict }
import ./bayed
import ./census { Census }
import ./cover
import ./fit
import ./geometry { CornerLimit, Polygons }
import ./land
import ./legacy
import ./limits { Limits }
import ./marks { Marks }
import ./people { People }
import ./samples { drawn, frame_of, model_count, model_fits, peopled }

// The advisory for a grid at the usual place on the map.
pub fn advise(marks: Marks, population: [People], limits: Limits) -> Advisory {
  Advisory.draw(marks, frame_of(marks), limits, population)
}

// The people needlessly warned, in thousandths, by an outline that has to pass.
pub fn count_in(verdict: Verdict) -> Int {
  :passed(people) = verdict else panic("the outline failed a check")
  people.units
}

// The new outline, before it's made to fit.
pub fn usual_outline(marks: Marks, population: [People], limit: CornerLimit) -> Polygons {
  lands = land.around_large_interiors(marks, population)
  bayed.draw(legacy.trace(marks), lands, marks, limit, Census(marks, population))
}

// The new outline once it fits, before the checks and the fallback.
pub fn new_outline(marks: Marks, population: [People], limits: Limits) -> Polygons {
  lands = land.around_large_interiors(marks, population)
  fit.draw(legacy.trace(marks), lands, marks, limits, Census(marks, population))
}

// The new outline's number of polygons, and its count. Each marked cell has one person.
pub fn outcome(picture: Str, limits: Limits) -> (Int, People) {
  (marks, population) = (drawn(picture), peopled(picture, 1))
  outline = new_outline(marks, population, limits)
  expect cover.first_left_out(outline, marks) is none and model_fits(outline, limits)
  (outline.size, model_count(outline, marks, population))
}
