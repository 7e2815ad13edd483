# Notes

## Open questions about the spec
- **Should an empty bay be kept, even if that warns more people?** Rules 4 and 7 disagree there, and
  rule 4 wins, as the spec's last sentence says. The new outline spends corners on a bay of open
  water, so it fits the rest of the shore less well, and the old one is published with the bay
  filled. On generated islands with people all around an empty bay, that happened nearly every time
  at 14 to 20 corners.
- **Should land that marked cells surround be warned?** It is, since a polygon has no holes. For a
  storm surge around an island's whole shore, both methods warn the whole interior. On a generated
  island that was 200,810 people needlessly warned, and 19,550 once the marks had a gap three cells
  wide. The alternatives are polygons with holes, or cutting such a patch in two.
- **How many corners does rule 7 allow a bay?** The spec doesn't say. It's taken to mean that over
  three quarters of each wide, open bay stays out, given 12 corners and 8 more for each bay. Other
  shapes need more. At 20 corners, a winding inlet usually lost over a quarter, and at worst four
  fifths, and a lagoon with a narrow mouth sometimes lost a third. At 8 corners the search nearly
  always fills a round island's bay, though a square with a notch could keep it.
- **Is the corner limit for each polygon, or for the whole advisory?** The spec speaks of "a few
  coordinates per advisory", but its rule limits polygons. The limit is for each polygon, and each
  separate patch of marked cells gets its own. So scattered marks can make a long advisory.
- **Who is warned in a cell that an edge cuts through?** Everyone in it if its centre is inside a
  polygon or on its edge, and otherwise nobody, as in the usual zonal statistics.
- **What if the old outline fails a check too?** Nothing is published, since it could leave someone
  out. If only the old one fails, the new one is published.
- **Should a marks file have only zeros and ones?** Any value above zero marks a cell, so that a
  grid of depths will do. But then two files given in the wrong order are accepted, and everywhere
  that people live is warned. And a file that's cut off within its last number, as from 0.5 to 0,
  loses that mark unnoticed.

## Rules that must always hold
1. Nobody in danger is left out: every marked cell lies wholly inside a published polygon.
2. No published polygon crosses or touches itself.
3. No published polygon has more corners than the limit.
4. The new outline never goes out if it warns more people needlessly than a safe old one, wherever
   they live.
5. If the new outline fails a check, the old one goes out in its place.
6. The counts are honest: each person who is warned outside the marked cells counts once.
7. A large bay stays outside the warning, if the limit leaves corners for it.
8. The new outline stays on the grid, or fails a check. A corner on the grid's edge is on it. From
   4 corners up there's always room, so it has to pass.

## Other rules
- Cells that share a side or a corner are one patch. A polygon has no holes, so unmarked cells that
  a patch surrounds are warned by both methods.
- Polygons may overlap. The new outline drops one whose marked cells are all inside larger ones, and
  the old outline keeps one for every patch.
- The whole advisory is old or new, and never a mix. On equal counts it's new.
- The new method can't bring every shape down to 3 corners on the grid. It then fails the corner check.
- The old outline may go beyond the grid, where nobody is counted. The output then says so.
- If the search can't reach a limit of 4 or more, the patch gets its bounding rectangle.
- A change's cost is the people it adds plus a charge for its area, so an empty bay is kept too.
- A ring's first corner is repeated at its end, as GeoJSON requires, and counts once.
- Corners stand at 25ths of a cell, and are printed exactly, in the marks grid's own coordinates.
  Rounding them can cut into a marked cell. Nothing is reprojected or wrapped at 180 degrees.
- A cell with no data is unmarked, or has nobody in it. Any other negative value is refused.
- A cell has no data if it holds the NODATA_value, or exactly the nearest 32-bit float to it.
- A cell's value is read as the nearest 64-bit float, so one as small as 1e-400 is zero.
- Each cell's people are rounded to a thousandth.
- Each line of a header has one name and one value.
- The two grids need the same columns and rows, and sides within a hundredth of a cell.
- To keep the arithmetic exact, a grid has at most 1,000,000 cells each way. A header's position and
  cell size have to be below a billion, and are read to 20 decimal places.
- A grid with no marks gives an advisory with no polygons.
