# Notes

## Open questions about the spec
None.

## Rules that must always hold
1. Nobody in danger is left out: every marked cell lies wholly inside a published polygon.
2. No published polygon crosses or touches itself.
3. No published polygon has more corners than `--corners`. Whichever outline is published, it fits:
   it has no more corners in all than `--total`, and no more polygons than `--polygons`.
4. The new outline never goes out if it warns more people needlessly than a safe old one that fits,
   wherever they live.
5. If the new outline fails a check, the old one goes out in its place.
6. The counts are honest: each person who is warned outside the marked cells counts once.
7. A large bay stays outside the warning, if the limit leaves corners for it. This yields to rule 4:
   a bay is lost if the outlines found that keep it warn more people. Over three quarters of each
   wide, open bay has to stay out, given 12 corners and 8 more for each bay. README.md says how wide
   that is beside its patch. A winding inlet may need more corners.
8. A published new outline warns no cell beyond the grid. Without `--decimals` it stays on the grid,
   or fails a check, and a corner on the grid's edge is on it. From 4 corners up there's always
   room, so it has to pass, however tight the other limits are. With `--decimals`, one that can't be
   shortened on the grid may stand less than half a cell beyond it. There's room if a rectangle with
   short corners holds the marks and goes no further. On a grid of up to 20 degrees with cells of an
   arc-second or more, it has to pass whenever the last place is under half a cell.
9. The new outline keeps each large interior out, as far as the corners allow. On a round island
   with evenly spread people, at 20 corners, over three quarters of the interior's people stay
   unwarned. Rules 1 to 4 hold however a patch is cut, and for marked cells within an interior.
10. A patch has at most one more polygon for each large interior. It stays whole if cutting it
    wouldn't warn fewer people.
11. An outline that fits as it's first drawn is unchanged. Rules 7 and 9 yield to `--total` and
    `--polygons`, and rules 1 to 6 don't.
12. An old outline that doesn't fit is drawn at the highest lower `--corners` that does, down to 4.
    If none does, it's one convex polygon around all the marks, within `--corners` and `--total`.
13. A new outline that doesn't fit is made to, by joining patches and sharing out the corners to
    warn as few people as it can. On winding shores in several patches, it warns no more than it
    would at the highest `--corners` that fits. Summed over such shores, at `--corners 20 --total
    20`, it warns at most two thirds as many as the old outline.
14. Bringing 5,000 patches on 1,000 by 1,000 cells down to 40 corners takes under 10 seconds.
15. With `--decimals N`, no published coordinate has more than N decimal places, whichever outline
    goes out. Rules 1 to 6 hold for the coordinates as they're printed.
16. An outline whose coordinates are already that short is unchanged. Any other is drawn as usual,
    and then its corners move. Rules 7 and 9 to 13 are about that drawing, and yield only as far as
    the corners have to move.
17. Moving them costs little. Take shores with people all about, cells of 0.000833333333 degrees and
    five unmarked cells on every side. Summed over those, at `--corners 20 --total 20`, `--decimals
    4` warns at most a tenth more people needlessly. However thin an old polygon is, it gains no
    more ground than a border of two last places, or of a 500th of a cell if that's wider. A thin
    neck between joined patches stays thin, though it may widen over a line of cells' centres.
18. Summed over generated shores, the new outline warns no more people than it used to.

## Other rules
- Any value above zero marks a cell. Marked cells that share a side or a corner are one patch.
- An interior is a group of unmarked cells, joined by their sides, with no cell at the grid's edge.
  It belongs to the patch that directly surrounds it.
- An interior is large if it has people, and at least a tenth as many as its patch's marked cells.
  A polygon has no holes, so other interiors are warned, and the old outline warns them all.
- A large interior within one that isn't large is kept out too. The two patches and the ground
  between them are cut as one, with the extra polygon that the inner patch may have.
- Without `--total` or `--polygons`, scattered marks can make a long advisory.
- A corner that two polygons share counts in each.
- An outline that doesn't fit fails a check, after the others: first for its corners in all, and
  then for its polygons. The check on decimals comes last of all.
- A joined polygon has no least width.
- A cell's people are warned if its centre is inside a polygon or on its edge.
- If both outlines fail a check, nothing is published. If only the old one does, the new one is.
- Cuts run along the grid's lines, from an interior's ends: all west and east in a patch, or all
  north and south, whichever warns fewer people.
- Polygons may touch or overlap. The new outline drops one whose marked cells are all inside larger
  ones, and the old outline keeps one for every patch, unless rule 12 makes it one polygon.
- The whole advisory is old or new, and never a mix. On equal counts it's new.
- The new method can't bring every shape down to 3 corners on the grid. It then fails a check.
- The old outline may go beyond the grid, where nobody is counted. The output tells of any published
  corner off the grid, in the same words for either outline.
- A shortened new outline only leaves the grid if the marks have no short coordinate on it on some
  side, and may then do so on any side. It doesn't leave it just to stay a triangle.
- If the search can't reach a limit of 4 or more, the patch gets its bounding rectangle.
- A change's cost is the people it adds plus a charge for its area, so an empty bay is kept too.
  Along a large interior it's four times that, so a cut patch fits its outer shore less closely.
- When the new outline is made to fit, people outweigh area, so an empty bay is the first to go. It
  may use fewer corners or polygons than there's room for, and a polygon may be a triangle.
- In such an outline a patch isn't cut if its interiors are too small to matter: each has fewer
  people than a fiftieth of those warned, divided by the polygons of four corners that there's room
  for.
- At `--corners 3`, an outline that fits is unchanged even if it then fails a check.
- A ring's first corner is repeated at its end, as GeoJSON requires, and counts once.
- Corners stand at 25ths of a cell unless `--decimals` moves them, and are printed exactly, in the
  marks grid's own coordinates. Rounding them by hand can cut into a marked cell. Nothing is
  reprojected or wrapped at 180 degrees.
- When corners move, each polygon keeps the marked cells that it held, and gains no corner. The one
  exception is a new triangle, which may become a rectangle if the limits allow. Old polygons stay
  convex. A new one loses any details that short coordinates can't show.
- Once they've moved, the cuts are judged again, all together. The patches stay whole unless the
  outline with cuts still warns fewer people.
- On a grid that spans over 25 million short coordinates, as a quarter of a degree does at 8
  decimals, corners only move to some of them. A mark at its north or east edge may then take the
  new outline just off the grid, unless the cells' size is short. Beyond about 10^12 units across,
  both outlines fail.
- A cell with no data is unmarked, or has nobody in it. Any other negative value is refused.
- A cell has no data if it holds the NODATA_value, or exactly the nearest 32-bit float to it.
  From 1e12 up in size it only has to be near, as README.md says.
- A cell's value is read as the nearest 64-bit float, so one as small as 1e-400 is zero.
- Each cell's people are rounded to a thousandth.
- Each line of a header has one name and one value.
- The two grids need the same columns and rows, and sides within a hundredth of a cell.
- To keep the arithmetic exact, a grid has at most 1,000,000 cells each way. A header's position and
  cell size have to be below a billion, and are read to 20 decimal places.
- A grid with no marks gives an advisory with no polygons.
