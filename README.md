# warnarea

Draws a warning area as polygons with few corners, without leaving out any marked cell. The agency's
old C module (legacy/) traces each patch of marked cells and reduces its convex outline. This
command keeps that tracing, and then removes corners by the cheapest outward changes, so large bays
stay outside the warning. It counts the people needlessly warned by each method, and publishes the
old outline if the new one fails a check or warns more of them.

## Running it
Building needs a C compiler. Keep the folder tmp/main.foreign beside the program.

    stet build
    tmp/main examples/marks.asc examples/population.asc --corners 12 > advisory.geojson

That prints this summary on standard error. The example is made up: a shore around a bay, and an
island.

    Old outline: 33,640 needlessly warned
    New outline: 9,364 needlessly warned
    Published the new outline: 2 polygons, 16 corners

Both files are ESRI ASCII grids of the same cells, as `gdal_translate -of AAIGrid` writes. In the
first, a value above zero marks a cell. The second has each cell's people. Two mistakes can't be
noticed: files in the wrong order, which warns everywhere that people live, and a file that's cut
off within its last number, as from 0.5 to 0.

A cell with no data is unmarked, or has nobody in it. Tools often round a huge NODATA_value in the
cells, as to `9.96921e+36`. So where it's 1e12 or more in size, of either sign, a cell in either
file has no data if it differs from that value by at most a hundred-thousandth of it.

`--corners` is the limit for each polygon, from 3 up. Below about 10, there are seldom enough
corners to follow a bay, and the old outline usually wins. It also tends to win around a bay where
nobody lives, since keeping that bay spares nobody.

A bay can be as small as a seventh of its patch's width and still be kept, if it's at least 20 cells
wide and half as deep. On round islands with people spread evenly, 20 corners left over three
quarters of such a bay out 98 times in 100. At a tenth of the width it was 84 times in 100. A bay
that's smaller, or has fewer people, needs more corners, since they go where they spare the most.

Two more options limit the whole advisory. Either or both may be given, beside `--corners`.

| Option | Meaning |
|-|-|
| `--total N` | The most corners in all the polygons, from 4 up. A shared corner counts in each |
| `--polygons N` | The most polygons, from 1 up |

An outline that already fits is unchanged. Otherwise:
- The old one is drawn at the highest lower `--corners` that fits, down to 4. If none does, it's one
  convex polygon around all the marks.
- The new one joins patches where that warns the fewest people, and gives the corners to the
  polygons where they spare the most. A joined polygon still follows bays, as far as the limits
  allow. With corners to spare, it may cross a gap by a neck that's as thin as a 25th of a cell, so
  don't round its coordinates by hand.

`--decimals N`, from 0 to 8, is the most decimal places in any published coordinate. It goes with
any other options. An outline that's already that short is unchanged. Otherwise its corners move,
by either method, and the checks and the counts are of the moved polygons. Counts aren't shortened.
- It costs little while the last place is small beside a cell. On generated shores with cells of 3
  arc-seconds, at `--corners 20 --total 20`, 4 decimals warned at most 2% more people needlessly. 3
  decimals, which are coarser than those cells, warned 10% to 85% more. Polygons with thousands of
  corners can lose many of them, and one such outline warned 27% more at 4 decimals.
- A thin neck stays thin, but can widen by a last place or two. One that runs exactly diagonally may
  then take in the centres of the cells along it.
- If no short coordinate lies between a mark and the grid's edge, or on that edge, the new outline
  may stand beyond the grid by less than half a cell, where it takes in no cell's centre. That's
  enough while the last place is under half a cell. For a coarser one, leave a margin of unmarked
  cells that's as wide, or the new outline may fail with "a corner has too many decimals".

The grids may be cropped to the marks. Nobody can be counted beyond them, so without `--decimals`
the new outline stays on the grid, which can take a few more corners than with a wide margin. The
old one may go beyond.

A polygon has no holes, so where marks go all around an island, the old outline warns its interior
too. The new one cuts such a patch into several polygons, which may touch or overlap, if that warns
fewer people. It does so for each interior that has people, and at least a tenth as many as the
marked cells around it. Other interiors are warned.

The output is a GeoJSON FeatureCollection of the published polygons, with these members too:

| Member | Meaning |
|-|-|
| `corner_limit` | The limit that was given for each polygon |
| `total_limit`, `polygon_limit` | `--total` and `--polygons`, each only if it was given |
| `decimal_limit` | `--decimals`, only if it was given |
| `published` | `"new"` or `"old"` |
| `old`, `new` | `{"needlessly_warned": 9364}`, or `{"failed_check": "…"}` |
| `reaches_beyond_grid` | Whether any published corner is off the grid, in either outline |

The exit code is 0 if either outline was published, 1 if neither passed the checks, 2 for bad input
and 3 if output was lost.

On one machine, a smooth patch on 240 million cells (the Philippines at 100 m) took 10 s and 2.6 GB,
and an island's shore there took 12 s and 3 GB. 4 million cells of pure noise took up to 20 s. The
checks slow down with the square of a polygon's corners, which shows from about 10,000. The search
is slow on a patch of hundreds of long, thin, slanting teeth: a million cells of those took 30 s.

Making an outline fit takes longer. Down to 40 corners, 5,000 patches on a million cells took 1 to 4
s, 250,000 took 20 s, 4 million cells of noise 60 s, and a broken shore on 240 million cells 33 s.
The time grows with the rows that a polygon spans, so 5,000 patches on 300,000 rows took 35 s. It
grows with the room too: those on a million cells took up to 40 s at `--total 4000`, and 100 s as
one polygon of 60,000 corners.

`--decimals 4` added under a second on 240 million cells, and 7 s on noise in 23,000 polygons, which
grew to 17 s at 2 decimals. With large interiors, it draws the new outline twice.

## How far to trust it
The proofs are about runs that finish. They don't rule out a crash, or running out of memory.

**Checked on every run, by checks that are proved.** Whatever the C module or the new method
draws, and however patches are cut or joined or corners are moved, an advisory can only be made if:
- Every marked cell lies wholly inside one of its polygons. That is, the cell's centre is inside by
  the even-odd rule, and no point of any edge is within the cell.
- No polygon crosses or touches itself.
- No polygon has more corners than `--corners`.
- It has no more corners in all than `--total`, and no more polygons than `--polygons`.
- No coordinate needs more decimal places than `--decimals`.
- If it's the new outline, every corner is on the grid, or with `--decimals` less than half a cell
  beyond it.

**Proved:**
- *The checks.* An outline passes exactly if it keeps those rules, so no good one is refused.
  The fault that's found in a bad one is really there.
- *The counts.* Each is the people in the unmarked cells whose centres are inside a polygon or on
  its edge, with each cell counted once. Nobody beyond the grid is counted.
- *The old outline.* It's the C module's answer for these marks and `--corners`, if that fits.
  Otherwise it's the answer at a lower limit, from 4 up, that fits where the next one up doesn't.
  It's only made one polygon, within both limits on corners, if the answer at 4 doesn't fit either
  (or at 3, if that was given). `--decimals` may then move its corners, and nothing proves that they
  stay close.
- *Short outlines.* An old outline that's already short enough for `--decimals` isn't moved. For the
  new one, that's proved only of the step that moves corners, and tested of the whole run.
- *The fallback.* When the old outline passes the checks, it's published exactly if the new one
  fails them or has a higher count. So the published count is then never above the old one's. With
  `--decimals`, both are counted after their corners move, so it can be above the count of the C
  module's own answer. Once the grids are read, an advisory is refused only if both outlines fail.
- *Beyond the grid.* A published new outline warns no cell there, so the comparison holds whoever
  lives there. A published old one may, and can then warn more people than the new one would have.
- *Reading.* If the files are accepted, each cell's mark and people come from that cell's own value
  in the file that was named for them, with people rounded to a thousandth. This assumes that a file
  has no more values than cells. Refusing one that has more is only tested. The grid's size and
  place are those in the marks file's header, to 20 decimal places, and the population grid's sides
  are within a hundredth of a cell of its sides. A grid is refused unless each cell is a number from
  0 up, or has no data. Turning a cell's value into a float is left to Stet's library.
- *Printing.* The output's `features` are the published polygons, each with its corners in order,
  and each corner's digits are exactly its place on the marks file's map. Its decimals never end in
  a zero, so a coordinate that passed the check has no more than `--decimals`. Apart from the help,
  nothing but the advisory goes to standard output.

**Only tested:**
- That valid files are accepted, and the messages and exit codes for those that aren't.
- That the old method draws a convex outline that passes, and that the new one's passes from
  4 corners up, however tight `--total` and `--polygons` are.
- That the old outline's lower limit is the highest that fits. It's compared with trying them all.
- That a new outline that fits is unchanged, and how well one that doesn't is made to. The joins are
  greedy, and may not be the best. On generated shores in 3 to 8 patches, it has to warn no more
  than at the highest `--corners` that fits. At `--corners 20 --total 20` it has to warn at most two
  thirds as many as the old outline, summed over the shores.
- That `--decimals` finds an outline. The old one has to pass and stay convex. From 4 corners up,
  the new one has to pass exactly if there's a short coordinate on each side of the marks, less than
  half a cell beyond the grid. That includes cropped grids of up to 20 degrees. On small grids it
  may only leave the grid if it has to.
- That it costs little. Summed over generated shores, 4 decimals may warn at most a tenth more
  people by either method, and large bays have to stay out. Each old polygon, however thin, may only
  gain as much ground as a narrow border, and so may joined villages, from 4 decimals up.
- That 5,000 patches on 1,000 by 1,000 cells come down to 40 corners in under 10 seconds.
- That time keeps in step with the length of a straight, regular shore.
- That the new method keeps large bays. It's a greedy search, and may not find the best outline.
  It's compared with a slow model of the same search. On generated coasts, it has to keep over three
  quarters of each wide bay (one at 20 corners, or two at 28), on a cropped grid too, and do no
  worse than its recorded results at 6 to 24, or on broken shores. It has to keep 39 of 40 bays that
  are a seventh as wide as their islands. A winding inlet needs more corners. Most of those tests
  see the new outline before the fallback. None uses real data.
- That it keeps large interiors out: over three quarters of one on a round island at 20 corners, and
  all of them given corners enough. Which interiors are large is compared with a slow model.
- That there's at most one more polygon for each large interior, and that cuts are only made if they
  warn fewer people.
- The output's other members, and the summary. That includes the text of the two counts.

test/printed.py also checks the six rules and the published count again, on the built program's
output, in exact fractions.

NOTES.md has the open questions and the smaller rules.
