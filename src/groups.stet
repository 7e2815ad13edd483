// Finds groups of joined cells. It works on spans, so a large, smooth patch takes little memory.
import graph { UnionFind }
import ./marks { Marks }
import ./raster { Span }

// A group's spans go row by row, from the south-west. So does a list of groups, by their first.
pub type Group = List<Span>

// The marked cells that share a side or a corner.
pub fn patches(marks: Marks) -> List<Group> { join(spans_of(marks, true), (_, _) => true) }

// The unmarked cells that share a side, in groups that have no cell at the grid's edge.
pub fn interiors(marks: Marks) -> List<Group> {
  var groups = join(
    spans_of(marks, false),
    (lower, upper) => lower.start < upper.end and upper.start < lower.end,
  )
  groups.retain(group => group.all(span => not is_at_edge(span, marks)))
  groups
}

fn is_at_edge(span: Span, marks: Marks) -> Bool {
  span.row == 0 or span.row == marks.rows - 1 or span.start == 0 or span.end == marks.columns
}

// The longest spans of marked cells, or of unmarked ones.
pub fn spans_of(marks: Marks, is_marked: Bool) -> List<Span> {
  var spans = List<Span>()
  for row in 0..marks.rows {
    add_spans(edit spans, Span { row, start: 0, end: marks.columns }, marks, is_marked)
  }

  spans
}

// Adds those that are within a span.
pub fn add_spans(edit spans: List<Span>, within: Span, marks: Marks, is_marked: Bool) {
  row = within.row
  cells = marks.cells[row * marks.columns..row * marks.columns + within.end]
  var end = within.start
  while cells[end..].find(is_marked) is some(gap) {
    start = end + gap
    end = start + (cells[start..].find(not is_marked) else cells.size - start)
    spans.push(Span { row, start, end })
  }
}

// `are_joined` is asked of each two spans that share a side or a corner, with the southern first.
pub fn join(spans: [Span], are_joined: fn(Span, Span) -> Bool) -> List<Group> {
  var sets = UnionFind(), first_lower = 0
  for at, upper in spans {
    while (spans[first_lower].row, spans[first_lower].end) < (upper.row - 1, upper.start) {
      first_lower += 1
    }

    for i in first_lower..at {
      if spans[i].row == upper.row or spans[i].start > upper.end { break }
      if are_joined(spans[i], upper) { _ = sets.union(i, at) }
    }
  }

  var groups = Map<Int, Group>()
  for at, span in spans { groups.get_or_insert(sets.find(at), []).push(span) }
  groups.values()
}

pub fn mark(edit marks: Marks, group: [Span]) {
  for span in group {
    for column in span.start..span.end { marks.cells[span.row * marks.columns + column] = true }
  }
}
