# warnarea

Draws a warning area as polygons with few corners, without leaving out any marked cell. The agency's
old C module (legacy/) traces each patch of marked cells and reduces its convex outline. This
command keeps that tracing, and then removes corners by the cheapest outward changes, so large bays
stay outside the warning. It counts the people needlessly warned by each method, and publishes the
old outline if the new one fails a check or warns more of them.

## Running it
Building needs a C compiler. Keep the folder tmp/main.foreign beside the program.

    stet build
    tmp/main examples/marks.asc examples/population.asc --corners 12 > advisory.geojson

That prints this summary on standard error. The example is made up: a shore around a bay, and an
island.

    Old outline: 33,640 needlessly warned
    New outline: 9,364 needlessly warned
    Published the new outline: 2 polygons, 16 corners

Both files are ESRI ASCII grids of the same cells, as `gdal_translate -of AAIGrid` writes. In the
first, a value above zero marks a cell. The second has each cell's people. `--corners` is the limit
for each polygon, from 3 up. Below about 10, there are seldom enough corners to follow a bay, and
the old outline usually wins.

The output is a GeoJSON FeatureCollection of the published polygons, with these members too:

| Member | Meaning |
|-|-|
| `corner_limit` | The limit that was given |
| `published` | `"new"` or `"old"` |
| `old`, `new` | `{"needlessly_warned": 9364}`, or `{"failed_check": "…"}` |
| `reaches_beyond_grid` | Whether a polygon goes outside the grid, where nobody can be counted |

The exit code is 0 if either outline was published, 1 if neither passed the checks, 2 for bad input
and 3 if output was lost.

On one machine, a smooth patch on 240 million cells (the Philippines at 100 m) took 17 s and 2.7 GB,
and 4 million cells of pure noise took 10 s. The checks slow down with the square of a polygon's
corners, which shows from about 10,000.

## How far to trust it
**Checked on every run, by checks that are proved.** Whatever the C module or the new method draws,
an advisory can only be made if:
- Every marked cell lies wholly inside one of its polygons. That is, the cell's centre is inside by
  the even-odd rule, and no point of any edge is within the cell.
- No polygon crosses or touches itself.
- No polygon has more corners than the limit.

**Proved.** When the old outline passes those checks, it's published exactly if the new one fails
them or has a higher count. So the published count is then never above the old one's. An advisory is
refused only if both fail. The counting itself is only tested.

**Only tested:**
- That the checks accept good outlines, and that both methods draw good ones.
- That the new method keeps large bays. It's a greedy search, and may not find the best outline.
- The counts, against a model that tries every cell.
- Reading the grids, and printing the polygons. test/printed.py checks the rules again on the
  printed coordinates, in exact fractions.

NOTES.md has the open questions and the smaller rules.
