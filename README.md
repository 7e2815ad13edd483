# warnarea

A disaster agency has room for only a few coordinates in each advisory. This command takes a grid
on which the cells in danger are marked, and draws polygons with few corners around them. It never
leaves out a marked cell, and it tries to warn as few other people as it can.

Three terms are used throughout:
- A **patch** is a group of marked cells that are joined by their sides or corners.
- An **interior** is unmarked ground that a patch goes all around, such as the middle of an island
  whose whole shore is marked.
- People are **needlessly warned** if their cell is unmarked, but its centre is inside a polygon or
  on its edge.

The command draws two outlines. The **old outline** comes from the agency's C module, in legacy/,
which puts a convex polygon around each patch. The **new outline** starts from each patch's own edge
and removes corners by the cheapest outward changes, so large bays stay outside the warning. Both
are checked. The new one is published, unless it fails a check or warns more people needlessly than
the old one.

## Running it
You need Stet and a C compiler. If you move the program, keep the folder tmp/main.foreign beside it.

    stet build
    tmp/main examples/marks.asc examples/population.asc --corners 12 > advisory.geojson

The example is a made-up shore around a bay, with an island. The command writes its polygons to
advisory.geojson, and prints this summary on standard error:

    Old outline: 33,640 needlessly warned
    New outline: 9,364 needlessly warned
    Published the new outline: 2 polygons, 16 corners

For an alert form that takes 20 corners in all, with 4 decimal places, the agency would run this:

    tmp/main examples/marks.asc examples/population.asc \
      --corners 20 --total 20 --decimals 4 > advisory.geojson

Its summary is:

    Old outline: 33,640 needlessly warned
    New outline: 5,011 needlessly warned
    Published the new outline: 2 polygons, 20 corners

### The input
Both files are ESRI ASCII grids of the same cells, as `gdal_translate -of AAIGrid` writes. In the
first, a value above zero marks a cell. The second has each cell's people. A cell with no data is
unmarked, or has nobody in it.

You have to give `--corners`, and may add any of the other options.

| Option | Meaning |
|-|-|
| `-c N`, `--corners N` | The most corners in each polygon, from 3 up |
| `--total N` | The most corners in all the polygons, from 4 up. A shared corner counts in each |
| `--polygons N` | The most polygons, from 1 up |
| `--decimals N` | The most decimal places in a coordinate, from 0 to 8. Counts aren't shortened |

### The output
The output is a GeoJSON FeatureCollection with a feature for each published polygon. Polygons may
touch or overlap. Each repeats its first corner at its end, as GeoJSON requires, and that corner
counts once. The collection has these members too:

| Member | Meaning |
|-|-|
| `corner_limit` | The value of `--corners` |
| `total_limit`, `polygon_limit`, `decimal_limit` | The other options, each only if it was given |
| `published` | `"new"` or `"old"` |
| `old`, `new` | `{"needlessly_warned": 9364}`, or `{"failed_check": "…"}` |
| `reaches_beyond_grid` | Whether any published corner is off the grid |

The exit code is 0 if either outline was published, 1 if neither passed the checks, 2 for bad input
and 3 if output was lost.

## How the outlines are drawn
**Interiors.** A polygon has no holes, so the old outline warns every interior. An interior is
*large* if it has people, and at least a tenth as many as the patch around it. The new outline cuts
a patch into several polygons to keep its large interiors out, if that warns fewer people. It warns
the other interiors.

**Fitting `--total` and `--polygons`.** An outline that already fits is unchanged. Otherwise, the
old one is drawn at the highest lower `--corners` that fits, down to 4, or else as one convex
polygon around all the marks. The new one joins patches where that warns the fewest people, and
gives the corners to the polygons where they spare the most. A joined polygon still follows bays as
far as the limits allow, and may cross a gap by a neck that's as thin as a 25th of a cell.

**Shortening for `--decimals`.** A coordinate is *short* if it has no more decimal places than the
limit. An outline whose coordinates are all short is unchanged. Otherwise its corners move, and the
checks and the counts are of the moved polygons.

## Limits that you must know
**The files**
- Files in the wrong order aren't noticed. The advisory then warns everywhere that people live, and
  both counts can be 0, so it looks perfect.
- A file that's cut off within its last number, as from 0.5 to 0, isn't noticed either.
- Tools often round a huge NODATA_value in the cells, as to `9.96921e+36`. So where it's 1e12 or
  more in size, of either sign, a cell in either file has no data if it differs from that value by
  at most a hundred-thousandth of it. A smaller NODATA_value gets no such allowance.
- A grid has at most 1,000,000 cells each way. Its position and cell size have to be below a
  billion.

**The grid's edge**
- The old outline can win by warning people beyond the grid, whom nobody counts. The summary and
  `reaches_beyond_grid` tell you when the published outline goes there.
- The grids may be cropped to the marks. The new outline stays on them, which can take a few more
  corners than with a wide margin.
- With `--decimals`, the new outline may stand less than half a cell beyond the grid, if a mark has
  no short coordinate between it and the grid's edge, or on that edge. That's enough while the last
  decimal place is under half a cell. For a coarser one, leave a margin of unmarked cells that's as
  wide, or the new outline may fail with "a corner has too many decimals".

**Bays**
- Below about 10 corners, there are seldom enough to follow a bay, and the old outline usually wins.
  It also tends to win around a bay where nobody lives, since keeping that bay spares nobody.
- A bay can be as small as a seventh of its patch's width and still be kept, if it's at least 20
  cells wide and half as deep. On round islands with people spread evenly, 20 corners left over
  three quarters of such a bay out 98 times in 100. At a tenth of the width it was 84 times in 100.
  A bay that's smaller, winds about or has fewer people needs more corners.

**Coordinates**
- Corners are printed exactly, in the marks grid's own coordinates. Nothing is reprojected or
  wrapped at 180 degrees.
- Don't round coordinates by hand, since that can cut into a marked cell. Use `--decimals`.
- `--decimals` costs little while the last place is small beside a cell. On generated shores with
  cells of 3 arc-seconds, at `--corners 20 --total 20`, 4 decimals warned at most 2% more people
  needlessly, but 3 decimals warned 10% to 85% more. Polygons with thousands of corners can lose
  many of them, and one such outline warned 27% more at 4 decimals.
- A thin neck can widen by a last place or two. One that runs exactly diagonally may then take in
  the centres of the cells along it.
- Without `--total` or `--polygons`, scattered marks can make a long advisory.

**Time and memory**
- A shore on a few million cells takes seconds. On 240 million cells, which is the Philippines at
  100 m, one took 12 seconds and 3 GB, and about half a minute when it had to be made to fit.
- A loose limit can be far slower than a tight one. On a ragged island of 2,000 by 2,000 cells, with
  about 200 specks along its shore, `--total 40` took seconds and `--total 1000` took minutes.
- Millions of cells of noise, hundreds of long, thin, slanting teeth, or a polygon with tens of
  thousands of corners can take from half a minute to two minutes.

## What is proved, and what is only tested
The proofs are about runs that finish. They don't rule out a crash, or running out of memory.

### Checked on every run, by checks that are proved
Whatever the C module or the new method draws, and however patches are cut or joined or corners are
moved, an advisory can only be made if it keeps these six rules:
- Every marked cell lies wholly inside one of its polygons. That is, the cell's centre is inside by
  the even-odd rule, and no point of any edge is within the cell.
- No polygon crosses or touches itself.
- No polygon has more corners than `--corners`.
- It has no more corners in all than `--total`, and no more polygons than `--polygons`.
- No coordinate needs more decimal places than `--decimals`.
- If it's the new outline, every corner is on the grid, or with `--decimals` less than half a cell
  beyond it.

### Proved
- *The checks.* An outline passes exactly if it keeps those rules, so no good one is refused.
  The fault that's found in a bad one is really there.
- *The counts.* Each is the people in the unmarked cells whose centres are inside a polygon or on
  its edge, with each cell counted once. Nobody beyond the grid is counted.
- *The old outline.* It's the C module's answer for these marks and `--corners`, if that fits.
  Otherwise it's the answer at a lower limit, from 4 up, that fits where the next one up doesn't.
  It's only made one polygon, within both limits on corners, if the answer at 4 doesn't fit either
  (or at 3, if that was given). `--decimals` may then move its corners, and nothing proves that they
  stay close.
- *Short outlines.* An old outline that's already short enough for `--decimals` isn't moved. For the
  new one, that's proved only of the step that moves corners, and tested of the whole run.
- *The fallback.* When the old outline passes the checks, it's published exactly if the new one
  fails them or has a higher count. So the published count is then never above the old one's. With
  `--decimals`, both are counted after their corners move, so it can be above the count of the C
  module's own answer. Once the grids are read, an advisory is refused only if both outlines fail.
- *Beyond the grid.* A published new outline warns no cell there, so the comparison holds whoever
  lives there. A published old one may, and can then warn more people than the new one would have.
- *Reading.* If the files are accepted, each cell's mark and people come from that cell's own value
  in the file that was named for them, with people rounded to a thousandth. This assumes that a file
  has no more values than cells. Refusing one that has more is only tested. The grid's size and
  place are those in the marks file's header, to 20 decimal places, and the population grid's sides
  are within a hundredth of a cell of its sides. A grid is refused unless each cell is a number from
  0 up, or has no data. Turning a cell's value into a float is left to Stet's library.
- *Printing.* The output's `features` are the published polygons, each with its corners in order,
  and each corner's digits are exactly its place on the marks file's map. Its decimals never end in
  a zero, so a coordinate that passed the check has no more than `--decimals`. Apart from the help,
  nothing but the advisory goes to standard output.

### Only tested
The tests use generated and made-up grids. None uses real data.
- *Files.* Valid files are accepted, and others get the right message and exit code.
- *Finding an outline.* The old outline is convex and passes the checks. From 4 corners up the new
  one passes too, however tight `--total` and `--polygons` are.
- *Bays.* The search is greedy, and may not find the best outline. It's compared with a slow model
  of the same search. On generated coasts, cropped or not, it keeps over three quarters of each wide
  bay (one at 20 corners, or two at 28). It keeps 39 of 40 bays that are a seventh as wide as their
  islands, and does no worse than its recorded results on coasts and broken shores. Most of those
  tests see the new outline before the fallback.
- *Interiors.* The new outline keeps over three quarters of a round island's interior out at 20
  corners, and all large interiors given corners enough. It takes at most one more polygon for each,
  and only cuts if that warns fewer people. Which interiors are large is compared with a slow model.
- *Fitting.* The old outline's lower limit is the highest that fits, and a new outline that fits is
  unchanged. The joins are greedy, and may not be the best. On generated shores in 3 to 8 patches,
  the new outline warns no more than at the highest `--corners` that fits. Summed over those shores
  at `--corners 20 --total 20`, it warns at most two thirds as many as the old outline.
- *Finding a short outline.* With `--decimals`, the old outline passes and stays convex. From 4
  corners up, the new one passes exactly if there's a short coordinate on each side of the marks,
  less than half a cell beyond the grid. That includes cropped grids of up to 20 degrees. On small
  grids it only leaves the grid if it has to.
- *The cost of shortening.* Summed over generated shores, 4 decimals warn at most a tenth more
  people by either method, and large bays stay out. Each old polygon, however thin, only gains as
  much ground as a narrow border, and so do joined villages from 4 decimals up.
- *Time.* 5,000 small patches on 1,000 by 1,000 cells come down to 40 corners in under 10 seconds,
  and time keeps in step with the length of a straight, regular shore.
- *The rest of the output.* The summary and the members beside `features` are right, which includes
  the text of the two counts.

test/printed.py also checks the six rules and the published count again, on the built program's
output, in exact fractions.

NOTES.md has the open questions, the rules that must always hold and the smaller rules.
