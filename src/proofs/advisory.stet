part of advisory

proof fn near_grid_warns_only_the_grid(outline: Outline, marks: Marks) {
  require keeps_to_grid(outline, marks, :under_half_a_cell)
  claim warns_only_the_grid(outline.rings, outline.lattice, marks)

  prove every ring in outline.rings {
    every column: Int {
      every row: Int {
        if not (0 <= column < marks.columns and 0 <= row < marks.rows) {
          not raster.covers_centre_at(boundary(ring), outline.lattice, column, row)
        }
      }
    }
  } by {
    raster.ring_covers_nothing_beyond(ring, outline.lattice, marks.columns, marks.rows, column, row)
  }
}
