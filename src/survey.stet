// What's worked out once about the grids, for every stage of the drawing to read.
import ./census { Census }
import ./geometry { Polygons }
import ./land { Cuts }
import ./legacy
import ./marks { Marks }
import ./people { People }

pub type Survey {
  pub readonly marks: read Marks,
  pub readonly census: Census,
  pub readonly traces: Polygons,  // the C module's outer boundary of each patch
  pub readonly all_cuts: Cuts,    // those that would keep every large interior out
}

// `population` has the people in each cell, in the same order as the marks.
pub fn Survey.new(marks: Marks, take population: List<People>) -> Survey {
  require population.size == marks.cells.size
  claim result.census.marks == marks and result.census.population == old population
  claim legacy.has_traced(result.traces, marks)

  // This comes first, so that the census can take over the population's memory.
  all_cuts = land.cuts_for_large_interiors(marks, population)
  Survey { marks, census: Census(marks, population), traces: legacy.trace(marks), all_cuts }
}
