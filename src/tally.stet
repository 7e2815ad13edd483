// Keeps count of the people needlessly warned while polygons come and go. Each change takes time
// for its own polygons alone, so thousands of patches can each be tried both ways.
import ./census { Census }
import ./geometry { Polygons }
import ./marks { Marks, Side }
import ./people { People }
import ./raster

pub type Tally {
  pub readonly warned: People = 0,
  columns: Side,
  rows: Side,
  depths: List<i32>,  // how many of the polygons warn each cell
}

pub fn Tally.new(marks: Marks) -> Tally {
  Tally { columns: marks.columns, rows: marks.rows, depths: List.filled(marks.cells.size, 0) }
}

pub fn Tally.add(edit self, polygons: Polygons, census: Census) { @change(polygons, 1, census) }

// The polygons have to have been added.
pub fn Tally.remove(edit self, polygons: Polygons, census: Census) { @change(polygons, -1, census) }

fn Tally.change(edit self, polygons: Polygons, step: i32, census: Census) {
  for ring in polygons {
    for span in raster.spans(ring, @columns, @rows) {
      for index in span.row * @columns + span.start..span.row * @columns + span.end {
        if @depths[index] == 0 { @warned += census.unmarked_in(index) }
        @depths[index] += step
        if @depths[index] == 0 { @warned -= census.unmarked_in(index) }
      }
    }
  }
}
