# Reviews

## 2027-01-07, of 025e644
Tried on the built program, with generated data only:
- 40,000 random grids, with mixed options and places on the map. None crashed or was refused, and
  no marked cell's centre was left out.
- 3,000 draws of round islands (rule 9), and 4,000 shores and shapes with and without `--decimals`.
  The shores were also compared with lower `--corners` (rule 13). Both rules held.
- Thin patches with `--decimals`, and the time for rain, floods and surges on up to 4 million cells.
- Odd headers and values, files that are cut short or doubled, pipes, a full disk and huge limits.

Below, x and y count cells from 0 at the south-west, and the formulas are Python's. Every cell has
10 people. The header has `xllcorner 120`, `yllcorner 14` and `cellsize 0.000833333333`, unless
another is given. Times are on 4 cores.

### Bugs, worst first
**1. `--decimals` can make an old polygon four times as large, even at 8 decimals.** On 64 columns
and 60 rows, mark the cells where `10 <= y < 50 and 0 <= x - y < 5`.

| Options | Published | Needlessly warned | Area in cells |
|-|-|-|-|
| `--corners 3` | old | 2,360 | 480 |
| `--corners 3 --decimals 4` | old | 8,200 | 1,976 |
| `--corners 3 --decimals 8` | old | 8,010 | 1,920 |

At 8 decimals the count should stay about 2,360, since a corner need only move by millimetres. The
ticket says that moving "should cost little", as README.md does while the last place is small
beside a cell, and rule 16 has only the corners move. Instead the triangle's sides double: its
south-west corner goes from about (119.974, 13.975) to (119.907, 13.908), some 10 km away.

It's common on thin patches at 3 corners, and rarer at 4. Take 400 by 8 cells, marked where
`abs(y/8 - x/400) * 8 < 4 * (x/400)`, and add 10 unmarked cells on every side. `--corners 4`
publishes the old outline, with 3,340. With `--decimals 8` the old count is 7,480, so the new
outline goes out, with 7,060.

**2. Taking 24 corners off a ragged island's outline takes five minutes.** On 2,000 by 2,000 cells,
with `R = random.Random(1)`, go row by row from the south and mark the cells where

    abs(hypot(x-1000, y-1000) - 800 - 100*sin(9*atan2(y-1000, x-1000))) + R.gauss(0, 5) < 20

`--corners 20` takes 1.2 s, and gives 215 polygons with 1,024 corners. Adding `--total 1000` took
307 s. It should take seconds: it's one shore with specks along it, and README.md gives 40 s for
5,000 patches at `--total 4000`. With `R.gauss(0, 4)`, which gives 151 polygons, `--total 600` took
134 s and `--polygons 100` took 65 s, while other runs shared the machine.

**3. 5,000 slanting patches take over 10 seconds to come down to 40 corners.** On 1,000 by 1,000
cells, mark those where `(x + y) % 4 == 0 and x % 53 > 1`, which makes 4,986 patches. Rule 14 allows
10 s for `--corners 20 --total 40`, and it took 12 s on an idle machine. With
`(x + y) % 3 == 0 and x % 67 > 1`, 5,319 patches took 16 s. Round and speckled ones took 1 to 7 s.

### For the owner to decide
README.md or NOTES.md names each of these gaps, but they could hurt.
- **One mark at the grid's edge can lose the new outline under `--decimals`.** On 100 by 60 cells,
  mark `abs(y - 30 - 20*sin(x/12)) < 4`. `--corners 20` warns 2,650 people needlessly. With
  `--decimals 4` the old outline goes out, and warns 25,460. The ticket wants that failure to be
  rare, but the agency often crops its grids. This is the open question in NOTES.md.
- **At 8 decimals that can happen though the grid's edges are short.** On 1,000 by 60 cells of
  0.00083333333, mark `abs(y - 30 - 20*sin(x/120)) < 4`. At `--corners 20`, `--decimals 8` takes the
  count from 24,070 to 253,100. Rule 8 says that there's room, and a smaller rule excuses it.
- **The old outline can win by warning people beyond the grid.** At `--corners 4`, the rows `.####`,
  `.#.##`, `###.#` and `.##..`, from the north, count 60 for the old outline and 70 for the new. The
  old one goes out, and warns 120 if people live all around. The summary does say that it goes
  beyond the grid.
- **A positive NODATA_value that's rounded in the cells marks them.** With `9.969209968386869e+36`
  in the header and `9.96921e+36` in the cells, all of those are warned, and nothing says so.

## 2027-01-07, of 41ecdca
The code is the same as in the last review, whose bugs and gaps still stand. This one looked
elsewhere, again on the built program and with generated data only:
- 43,000 small grids, many of them cropped, at seven places and cell sizes. None crashed, the old
  outline always passed, and so did the new one wherever rule 8 says that there's room.
- 14,000 floods, rivers, rings and shores, and 6,000 sets of villages, with and without
  `--decimals`. On 1,800 grids, raising a limit step by step never made the count much worse.
- Islands with one to five bays of many sizes, and off-centre interiors. Rule 9 held.
- The time for dikes around 10,000 fields, nested rings, a spiral, river networks, 30 ring islands,
  slanting bands, 25 million cells of noise, and grids of 1,000,000 by 1 or 3 cells. The slowest
  took 28 s.
- Files and the program reached through links, CRLF, UTF-16, gzip, names that aren't ASCII, closed
  streams and malformed options. Each was read correctly or refused.

The formulas, the header and the 10 people in a cell are as in the last review.

### Bugs, worst first
**1. `--decimals` can fill the gap between two joined patches.** On 400 by 400 cells, mark two
villages: `220 <= x < 230 and 210 <= y < 220 or 310 <= x < 320 and 130 <= y < 140`.

| Added to `--corners 20 --polygons 1` | Published | Needlessly warned | Corners |
|-|-|-|-|
| nothing | new | 0 | 10 |
| `--decimals 4` | new | 400 | 10 |
| `--decimals 5` | new | 7,290 | 8 |
| `--decimals 6` | new | 8,020 | 8 |
| `--decimals 7` | new | 0 | 10 |

At 5 or 6 decimals the count should be no more than about 400, since the outline at 4 is valid for
those too. The ticket says that moving "should cost little", and rule 16 lets the drawing yield
"only as far as the corners have to move", which at 6 decimals is 11 cm. Instead the thin neck
between the villages becomes a wedge of 800 cells, about 10 km long. Nothing says so. Unlike the
last review's first bug, this is in the new outline, with corners to spare.

It happens at the alert form's 4 decimals too. On 100 by 100 cells, mark three squares, with their
south-west cells at (30, 20), (60, 30) and (60, 40), and sides of 2, 3 and 10. `--corners 12
--polygons 1` warns 130. Adding `--decimals 4` warns 2,700, though `--decimals 3` warns just 660.

Of 3,473 random sets of two to five square villages, each joined at four sets of limits, 82 had a
count that more than doubled and rose by over 500, at 4 or 6 decimals. For 47, that happened at 4.

**2. A wide, open bay on a large island is half warned, or wholly.** On 420 by 420 cells, mark
`hypot(x-210, y-210) < 200 and hypot(x-350, y-350) >= 30`. That's a smooth, round island with one
half-round bay, 60 cells wide. Take the bay to be the 1,133 cells where `hypot(x-350, y-350) < 28
and hypot(x-210, y-210) < 197`, which leaves out its shore and its mouth.

Rule 7 says that over three quarters of it has to stay out at `--corners 20`.

| People in each cell within 30 of (350, 350) | Old count | New count | Published | Bay left out |
|-|-|-|-|-|
| 10, as everywhere | 30,740 | 24,720 | new | 55% |
| 3 | 20,758 | 20,694 | new | none |

Rule 4 doesn't excuse it, and there are corners enough. With 100 people in each of those cells, the
program draws 20 corners that leave 83% of the bay out. With 10 everywhere, that polygon warns about
22,000, fewer than either outline in the first row. `--corners 24` still leaves out only 55%.

With the bay's centre at (390, 210), 45% stays out. On islands of 27 to 100 cells in radius, whose
bays were wider beside them, under 1% of 5,500 draws broke the rule.

### For the owner to decide
- **Files in the wrong order give an advisory that looks perfect.** README.md names this gap.
  `tmp/main examples/population.asc examples/marks.asc --corners 12` exits with 0, and warns
  everywhere that people live. Its summary says "0 needlessly warned" for both outlines, and nothing
  tells how many people are warned in all.
