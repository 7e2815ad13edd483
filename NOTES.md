# Notes

## Open questions about the spec
- Is rule 11 meant for patches of any shape? Round and speckled ones meet it, but long, slanting
  ones may not. Marking the cells where `(x + y) % 3 == 0 and x % 67 > 1` makes 5,319 of those,
  which have taken from 9 to 16 seconds at `--corners 20 --total 40`.

## Rules that must always hold
Rules 1 to 6 never yield. They hold for the coordinates as they're printed, however patches are cut
or joined and corners are moved.

1. Nobody in danger is left out: every marked cell lies wholly inside a published polygon.
2. No published polygon crosses or touches itself.
3. Whichever outline is published keeps every limit: `--corners` for each polygon, `--total` and
   `--polygons` for the whole advisory, and `--decimals` for each coordinate.
4. If the old outline passes the checks, it goes out in place of a new one that fails any, or that
   warns more people needlessly, wherever they live.
5. The counts are honest: each person who is warned outside the marked cells counts once.
6. A published new outline warns no cell beyond the grid.
   - Without `--decimals` it stays on the grid or fails a check, and a corner on the grid's edge is
     on it. From 4 corners up it has to pass, however tight the other limits are.
   - With `--decimals`, one that can't be shortened on the grid may stand less than half a cell
     beyond it. There's room if a rectangle with short corners holds the marks and goes no further.
     On a grid of up to 20 degrees with cells of an arc-second or more, it has to pass whenever the
     last place is under half a cell.

Rules 7 and 8 yield to `--total` and `--polygons`. Rules 7 to 10 are about an outline as it's drawn,
and yield to `--decimals` only as far as its corners then have to move.

7. A large bay stays outside the warning, unless the outlines found that keep it warn more people.
   Over three quarters of each wide, open bay has to stay out, given 12 corners and 8 more for each
   bay. README.md says how wide that is beside its patch. A winding inlet may need more corners.
8. The new outline cuts a patch to keep each large interior out, as far as the corners allow.
   - On a round island with evenly spread people, at 20 corners, over three quarters of the
     interior's people stay unwarned.
   - A patch has at most one more polygon for each large interior.
   - A patch stays whole if cutting it wouldn't warn fewer people. Once `--decimals` has moved the
     corners, that's judged again, for all the cuts together.
   - A large interior within one that isn't large is kept out too. The two patches and the ground
     between them are cut as one, with the extra polygon that the inner patch may have.
   - Cuts run along the grid's lines, from an interior's ends: all west and east in a patch, or all
     north and south, whichever warns fewer people.
9. An old outline that doesn't fit is drawn at the highest lower `--corners` that does, down to 4.
   If none does, it's one convex polygon around all the marks, within `--corners` and `--total`.
10. A new outline that doesn't fit is made to, by joining patches and sharing out the corners to
    warn as few people as it can. On winding shores in several patches, it warns no more than it
    would at the highest `--corners` that fits. Summed over such shores, at `--corners 20 --total
    20`, it warns at most two thirds as many as the old outline.
11. Bringing 5,000 patches on 1,000 by 1,000 cells down to 40 corners takes under 10 seconds.
12. Moving corners costs little. Take shores with people all about, cells of 0.000833333333 degrees
    and five unmarked cells on every side. Summed over those, at `--corners 20 --total 20`,
    `--decimals 4` warns at most a tenth more people needlessly. However thin an old polygon is, it
    gains no more ground than a border of two last places, or of a 500th of a cell if that's wider.
    A thin neck between joined patches stays thin, though it may widen over a line of cells'
    centres.

## Other rules
### Reading the grids
- A negative value is refused, unless it means no data. A header with no NODATA_value means -9999.
- A cell also has no data if it holds exactly the nearest 32-bit float to the NODATA_value.
- A cell's value is read as the nearest 64-bit float, so one as small as 1e-400 is zero.
- Each line of a header has one name and one value.

### Drawing
- An interior's cells are joined by their sides, and none is at the grid's edge. It belongs to the
  patch that directly surrounds it.
- The new outline drops a polygon whose marked cells are all inside larger ones. The old outline
  keeps one for every patch that the C module traces, unless rule 9 makes it one polygon.
- If the search can't reach a limit of 4 or more, the patch gets its bounding rectangle.
- The new method can't bring every shape down to 3 corners on the grid. It then fails a check, and
  isn't drawn again if it fits `--total` and `--polygons`.
- A change's cost is the people it adds plus a charge for its area, so an empty bay is kept too.
  Along a large interior it's four times that, so a cut patch fits its outer shore less closely.

### Fitting `--total` and `--polygons`
- When the new outline is made to fit, people outweigh area, so an empty bay is the first to go. It
  may use fewer corners or polygons than there's room for, and a polygon may be a triangle.
- In such an outline a patch isn't cut if its interiors are too small to matter: each has fewer
  people than a fiftieth of those warned, divided by the polygons of four corners that there's room
  for.
- A joined polygon has no least width.

### Shortening for `--decimals`
- When corners move, each polygon keeps the marked cells that it held, and gains no corner. The one
  exception is a new triangle, which may become a rectangle if the limits allow. Old polygons stay
  convex. A new one loses any details that short coordinates can't show.
- A shortened new outline only leaves the grid if the marks have no short coordinate on it on some
  side, and may then do so on any side. It doesn't leave it just to stay a triangle.
- On a grid that spans over 25 million short coordinates, as a quarter of a degree does at 8
  decimals, corners only move to some of them. A mark at its north or east edge may then take the
  new outline just off the grid, unless the cells' size is short. Beyond about 10^12 units across,
  both outlines fail.

### Publishing
- The whole advisory is old or new, and never a mix. On equal counts it's new, and so it is if only
  the old outline fails a check.
- An outline is said to fail just its first check. The last three are on its corners in all, its
  polygons and its decimals, in that order.
- The output tells of any published corner off the grid, in the same words for either outline.
- Corners stand at 25ths of a cell unless `--decimals` moves them.
- A grid with no marks gives an advisory with no polygons.
