# Reviews

## 2027-01-07, of 025e644
Tried on the built program, with generated data only:
- 40,000 random grids, with mixed options and places on the map. None crashed or was refused, and
  no marked cell's centre was left out.
- 3,000 draws of round islands (rule 9), and 4,000 shores and shapes with and without `--decimals`.
  The shores were also compared with lower `--corners` (rule 13). Both rules held.
- Thin patches with `--decimals`, and the time for rain, floods and surges on up to 4 million cells.
- Odd headers and values, files that are cut short or doubled, pipes, a full disk and huge limits.

Below, x and y count cells from 0 at the south-west, and the formulas are Python's. Every cell has
10 people. The header has `xllcorner 120`, `yllcorner 14` and `cellsize 0.000833333333`, unless
another is given. Times are on 4 cores.

### Bugs, worst first
**1. `--decimals` can make an old polygon four times as large, even at 8 decimals.** On 64 columns
and 60 rows, mark the cells where `10 <= y < 50 and 0 <= x - y < 5`.

| Options | Published | Needlessly warned | Area in cells |
|-|-|-|-|
| `--corners 3` | old | 2,360 | 480 |
| `--corners 3 --decimals 4` | old | 8,200 | 1,976 |
| `--corners 3 --decimals 8` | old | 8,010 | 1,920 |

At 8 decimals the count should stay about 2,360, since a corner need only move by millimetres. The
ticket says that moving "should cost little", as README.md does while the last place is small
beside a cell, and rule 16 has only the corners move. Instead the triangle's sides double: its
south-west corner goes from about (119.974, 13.975) to (119.907, 13.908), some 10 km away.

It's common on thin patches at 3 corners, and rarer at 4. Take 400 by 8 cells, marked where
`abs(y/8 - x/400) * 8 < 4 * (x/400)`, and add 10 unmarked cells on every side. `--corners 4`
publishes the old outline, with 3,340. With `--decimals 8` the old count is 7,480, so the new
outline goes out, with 7,060.

**2. Taking 24 corners off a ragged island's outline takes five minutes.** On 2,000 by 2,000 cells,
with `R = random.Random(1)`, go row by row from the south and mark the cells where

    abs(hypot(x-1000, y-1000) - 800 - 100*sin(9*atan2(y-1000, x-1000))) + R.gauss(0, 5) < 20

`--corners 20` takes 1.2 s, and gives 215 polygons with 1,024 corners. Adding `--total 1000` took
307 s. It should take seconds: it's one shore with specks along it, and README.md gives 40 s for
5,000 patches at `--total 4000`. With `R.gauss(0, 4)`, which gives 151 polygons, `--total 600` took
134 s and `--polygons 100` took 65 s, while other runs shared the machine.

**3. 5,000 slanting patches take over 10 seconds to come down to 40 corners.** On 1,000 by 1,000
cells, mark those where `(x + y) % 4 == 0 and x % 53 > 1`, which makes 4,986 patches. Rule 14 allows
10 s for `--corners 20 --total 40`, and it took 12 s on an idle machine. With
`(x + y) % 3 == 0 and x % 67 > 1`, 5,319 patches took 16 s. Round and speckled ones took 1 to 7 s.

### For the owner to decide
README.md or NOTES.md names each of these gaps, but they could hurt.
- **One mark at the grid's edge can lose the new outline under `--decimals`.** On 100 by 60 cells,
  mark `abs(y - 30 - 20*sin(x/12)) < 4`. `--corners 20` warns 2,650 people needlessly. With
  `--decimals 4` the old outline goes out, and warns 25,460. The ticket wants that failure to be
  rare, but the agency often crops its grids. This is the open question in NOTES.md.
- **At 8 decimals that can happen though the grid's edges are short.** On 1,000 by 60 cells of
  0.00083333333, mark `abs(y - 30 - 20*sin(x/120)) < 4`. At `--corners 20`, `--decimals 8` takes the
  count from 24,070 to 253,100. Rule 8 says that there's room, and a smaller rule excuses it.
- **The old outline can win by warning people beyond the grid.** At `--corners 4`, the rows `.####`,
  `.#.##`, `###.#` and `.##..`, from the north, count 60 for the old outline and 70 for the new. The
  old one goes out, and warns 120 if people live all around. The summary does say that it goes
  beyond the grid.
- **A positive NODATA_value that's rounded in the cells marks them.** With `9.969209968386869e+36`
  in the header and `9.96921e+36` in the cells, all of those are warned, and nothing says so.
