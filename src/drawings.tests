// Runs the program's drawing for tests, either whole or up to one of the new outline's stages.
import ./advisory { Advisory }
import ./checks { Verdict }
import ./cover
import ./fit
import ./geometry { CornerLimit, Polygons }
import ./limits { Limits }
import ./marks { Marks }
import ./patches
import ./people { People }
import ./samples { drawn, frame_of, model_count, model_fits, peopled }
import ./survey { Survey }

// The advisory for a grid at the usual place on the map.
pub fn advise(marks: Marks, population: [People], limits: Limits) -> Advisory {
  Advisory.draw(marks, frame_of(marks), limits, population)
}

// The people needlessly warned, in thousandths, by an outline that has to pass.
pub fn count_in(verdict: Verdict) -> Int {
  :passed(people) = verdict else panic("the outline failed a check")
  people.units
}

// The new outline, before it's made to fit.
pub fn usual_outline(marks: Marks, population: [People], limit: CornerLimit) -> Polygons {
  survey = Survey(marks, population)
  patches.draw_each(survey, survey.all_cuts, limit)
}

// The new outline once it fits, before the checks and the fallback.
pub fn fitted_outline(marks: Marks, population: [People], limits: Limits) -> Polygons {
  survey = Survey(marks, population)
  fit.draw_to_fit(survey, survey.all_cuts, limits)
}

// The new outline's number of polygons, and its count. Each marked cell has one person.
pub fn outcome(picture: Str, limits: Limits) -> (Int, People) {
  (marks, population) = (drawn(picture), peopled(picture, 1))
  outline = fitted_outline(marks, population, limits)
  expect cover.first_left_out(outline, marks) is none and model_fits(outline, limits)
  (outline.size, model_count(outline, marks, population))
}
