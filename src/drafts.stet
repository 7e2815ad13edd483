// Draws a warning area by both methods. Neither is proved safe, so these are only drafts.
import ./fit
import ./frame { Frame }
import ./geometry { Polygons }
import ./lattice { Outline }
import ./legacy
import ./limits { Limits }
import ./marks { Marks }
import ./shorten
import ./survey { Survey }

// What each method drew, before any check. `unshortened` is the old outline before its corners
// moved.
pub data Drafts { convex: Outline, bayed: Outline, unshortened: Polygons }

// The old outline is what the C module drew for these marks, unless that had too many decimals.
pub spec fn has_old_outline(drafts: Drafts, marks: Marks, frame: Frame, limits: Limits) -> Bool {
  legacy.has_drawn(drafts.unshortened, marks, limits)
    and shorten.is_unchanged_if_short(drafts.convex, drafts.unshortened, frame, limits.decimals)
}

pub fn Drafts.draw(survey: Survey, frame: Frame, limits: Limits) -> Drafts {
  claim legacy.has_fitted(result.unshortened, survey.traces, limits)
  claim shorten.is_unchanged_if_short(result.convex, result.unshortened, frame, limits.decimals)

  unshortened = legacy.fitted_outlines(survey.traces, limits)
  convex = shorten.old_outline(unshortened, frame, limits.decimals)
  fitted = fit.draw_to_fit(survey, survey.all_cuts, limits)
  bayed = shorten.new_outline(fitted, survey, survey.all_cuts, frame, limits)
  Drafts { convex, bayed, unshortened }
}
