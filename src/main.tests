// These tests run the real main, and the real C module, on a simulated machine.
import server/scenarios { CommandResult, run_command, start_command, write_file }
import ./legacy { Legacy }
import ./limits { Limits }
import ./samples { drawn, grid_text }

const header = "ncols 3\nnrows 2\nxllcorner 120\nyllcorner 14\ncellsize 0.5\n"

// The marks have a bay to the north, where 1,234.5 people live.
fn with_tool(scene: fn()) {
  scenarios.run(main, autostart: false, () => {
    write_file("marks", "{header}1 0 1\n1 1 1\n")
    write_file("people", "{header}7 1234.5 7\n7 7 7\n")
    scene()
  })
}

// Writes both grids, with cells of 0.01 degrees. In the picture of the marks, north is at the top.
fn write_grids(picture: Str, people: fn(Int) -> Int) {
  write_grids_at("120", "14", "0.01", picture, people)
}

fn write_grids_at(west: Str, south: Str, cell_size: Str, picture: Str, people: fn(Int) -> Int) {
  marks = drawn(picture)
  place = "xllcorner {west}\nyllcorner {south}\ncellsize {cell_size}"
  cells = marks.cells.map(is_marked => "{Int(is_marked)}")
  write_file("marks", grid_text(cells, marks.columns, place))
  population = List.filled_by(cells.size, i => "{people(i)}")
  write_file("people", grid_text(population, marks.columns, place))
}

// The whole output for a new outline. Each ring has its first corner again at its end.
fn geojson(
  limits: Limits,
  old_count: Str,
  new_count: Str,
  rings: List<Text>,
  is_beyond_grid: Bool = false,
) -> Text {
  named: List<(Str, Int?)> = [
    ("corner", limits.corners),
    ("total", limits.total),
    ("polygon", limits.polygons),
    ("decimal", limits.decimals),
  ]
  given = named.filter_map(((name, limit)) => "\"{name}_limit\":{try limit}")
  features = rings.map(ring => {
    "\{\"type\":\"Feature\",\"properties\":\{\"corners\":{ring.count("[") - 1}\},"
      + "\"geometry\":\{\"type\":\"Polygon\",\"coordinates\":[[{ring}]]\}\}"
  })

  "\{\"type\":\"FeatureCollection\",{given.join(",")},\"published\":\"new\","
    + "\"old\":\{\"needlessly_warned\":{old_count}\},\"new\":\{\"needlessly_warned\":{new_count}\},"
    + "\"reaches_beyond_grid\":{is_beyond_grid},\"features\":[{features.join(",")}]\}\n"
}

fn expect_output(arguments: Str, output: Str, summary_part: Str = "") {
  outcome = run_command(arguments)
  expect outcome.exit_code == 0 and outcome.stdout == output
  expect outcome.stderr.contains(summary_part)
}

fn expect_summary(arguments: Str, part: Str) {
  outcome = run_command(arguments)
  expect outcome.exit_code == 0 and outcome.stderr.contains(part)
}

fn expect_refusal(arguments: Str, message: Str) {
  expect run_command(arguments) == CommandResult { exit_code: 2, stderr: "warnarea: {message}\n" }
}

test "the new outline follows a bay" with scenarios {
  with_tool(() => {
    ring = "[120,14],[121.5,14],[121.5,15],[121,15],[121,14.5],[120.5,14.5],[120.5,15],[120,15],"
      + "[120,14]"
    expect run_command("marks people --corners 8") == CommandResult {
      stdout: geojson(Limits(8), "1234.5", "0", [ring]),
      stderr: "Old outline: 1,234.5 needlessly warned\nNew outline: 0 needlessly warned\n"
        + "Published the new outline: 1 polygon, 8 corners\n",
    }
  })
}

test "the old outline is published when the new one can't meet the limit" with scenarios {
  with_tool(() => {
    outcome = run_command("marks people -c 3")
    expect outcome.exit_code == 0
    expect outcome.stdout.contains(
      `"published":"old","old":{"needlessly_warned":1234.5},`
        + `"new":{"failed_check":"a polygon has too many corners"},"reaches_beyond_grid":true,`
    )
    expect outcome.stderr == """
      Old outline: 1,234.5 needlessly warned
      New outline: failed a check: a polygon has too many corners
      Published the old outline: 1 polygon, 3 corners
      It reaches beyond the grid, and anyone who lives there isn't counted

      """
  })
}

test "the new outline doesn't take in ground beyond a cropped grid" with scenarios {
  with_tool(() => {
    write_grids("####\n#...\n###.\n####", _ => 10)
    whole_grid = "[120,14],[120.04,14],[120.04,14.04],[120,14.04],[120,14]"
    expect_output("marks people --corners 4", geojson(Limits(4), "40", "40", [whole_grid]))
  })
}

test "the new outline follows a bay on a cropped grid" with scenarios {
  with_tool(() => {
    write_grids("#...#\n#...#\n#...#\n#####", _ => 10)
    ring = "[120,14],[120.05,14],[120.05,14.04],[120.04,14.04],[120.04,14.01],[120.01,14.01],"
      + "[120.01,14.04],[120,14.04],[120,14]"
    expect_output("marks people --corners 8", geojson(Limits(8), "90", "0", [ring]))
  })
}

test "the old outline is published if no triangle fits on the grid" with scenarios {
  with_tool(() => {
    write_grids("#...\n##..\n###.\n####", _ => 10)
    expect_summary("marks people --corners 3", "Published the old outline")
  })
}

test "the old outline is published if it warns fewer people than the new one" with scenarios {
  with_tool(() => {
    write_grids("........\n........\n..#..#..\n...###..\n...#.#..\n........\n........", _ => 10)
    expect_summary(
      "marks people --corners 4",
      "Old outline: 40 needlessly warned\nNew outline: 50 needlessly warned\n"
        + "Published the old outline: 1 polygon, 4 corners",
    )
  })
}

test "two marks that share only a corner get one polygon, which warns nobody else" with scenarios {
  with_tool(() => {
    write_grids(".#\n#.", i => [10, 4, 3, 10][i])
    expect_summary(
      "marks people --corners 8",
      "Old outline: 7 needlessly warned\nNew outline: 0 needlessly warned\n"
        + "Published the new outline: 1 polygon, 8 corners",
    )
  })
}

const island = ".......\n.#####.\n.#...#.\n.#...#.\n.#...#.\n.#####.\n......."

// The shore has 1,600 people, and the interior has 140 and those in its north-eastern cell.
fn write_island(north_east: Int) {
  write_grids(island, i => match i {
    24 => 0
    32 => north_east
    16..=18 | 23 | 25 | 30 | 31 => 20
    else => 100
  })
}

const whole_island = "[120.01,14.01],[120.06,14.01],[120.06,14.06],[120.01,14.06],[120.01,14.01]"

test "an interior with a tenth as many people as its shore is kept out" with scenarios {
  with_tool(() => {
    write_island(20)
    expect_summary(
      "marks people --corners 12",
      "New outline: 0 needlessly warned\nPublished the new outline: 2 polygons",
    )
  })
}

test "an interior is warned if it's empty, or has under a tenth of its shore's people"
    with scenarios {
  with_tool(() => {
    write_island(19)
    expect_output("marks people --corners 12", geojson(Limits(12), "159", "159", [whole_island]))
    write_grids(island, _ => 0)
    expect_output("marks people --corners 12", geojson(Limits(12), "0", "0", [whole_island]))
  })
}

test "a mark within an interior gets its own polygon" with scenarios {
  with_tool(() => {
    picture = """
      .........
      .#######.
      .#.....#.
      .#.....#.
      .#..#..#.
      .#.....#.
      .#.....#.
      .#######.
      .........
      """
    write_grids(picture, _ => 100)
    expect_summary(
      "marks people --corners 12",
      "New outline: 0 needlessly warned\nPublished the new outline: 3 polygons",
    )
  })
}

test "both of a patch's interiors are kept out" with scenarios {
  with_tool(() => {
    write_grids("#########\n#...#...#\n#...#...#\n#...#...#\n#########", _ => 100)
    expect_summary(
      "marks people --corners 20",
      "Old outline: 1,800 needlessly warned\nNew outline: 0 needlessly warned",
    )
  })
}

// Three square patches, with a narrow, crowded gap and then a wide one that's nearly empty.
fn write_three_patches() {
  row = [50, 50, 100, 50, 50, 1, 1, 1, 50, 50]
  write_grids("##.##...##\n##.##...##", i => row[i % 10])
}

fn rectangle(west: Str, east: Str) -> Text {
  "[{west},14],[{east},14],[{east},14.02],[{west},14.02],[{west},14]"
}

test "an outline that fits is unchanged, and only the limits that were given are printed"
    with scenarios {
  (options, limits) = each(
    ("--total 12", Limits(4, total: 12)),
    ("--polygons 3", Limits(4, polygons: 3)),
    ("--polygons 3 --total 12", Limits(4, total: 12, polygons: 3)),
  )
  with_tool(() => {
    write_three_patches()
    rings = [("120", "120.02"), ("120.03", "120.05"), ("120.08", "120.1")].map(
      ((west, east)) => rectangle(west, east)
    )
    expect_output("marks people --corners 4 {options}", geojson(limits, "0", "0", rings))
  })
}

test "four corners in all make one polygon around everything" with scenarios {
  with_tool(() => {
    write_three_patches()
    expect_output(
      "marks people --corners 12 --total 4 --polygons 2",
      geojson(Limits(12, total: 4, polygons: 2), "206", "206", [rectangle("120", "120.1")]),
    )
  })
}

test "an island stays whole if there's room for just one polygon" with scenarios {
  with_tool(() => {
    marks = drawn(island)
    write_grids(island, i => if marks.cells[i] { 50 } else { 100 })
    expect_output(
      "marks people --corners 12 --polygons 1",
      geojson(Limits(12, polygons: 1), "900", "900", [whole_island]),
    )
  })
}

test "the corners go to the bay where they spare the most people" with scenarios {
  with_tool(() => {
    row = [50, 1, 1, 1, 50, 1000, 1000, 50, 100, 100, 100, 50]
    picture = "#...#..#...#\n#...#..#...#\n#...#..#...#\n#####..#####"
    marks = drawn(picture)
    write_grids(picture, i => if marks.cells[i] { 50 } else { row[i % 12] })
    expect_summary(
      "marks people --corners 8 --total 12",
      "Old outline: 909 needlessly warned\nNew outline: 9 needlessly warned\n"
        + "Published the new outline: 2 polygons, 12 corners",
    )
  })
}

test "a wide, empty gap is joined before a narrow, crowded one" with scenarios {
  limit = each("--total 8", "--polygons 2")
  with_tool(() => {
    write_three_patches()
    expect_summary(
      "marks people --corners 4 {limit}",
      "Old outline: 206 needlessly warned\nNew outline: 6 needlessly warned\n"
        + "Published the new outline: 2 polygons, 8 corners",
    )
  })
}

test "a joined polygon follows the bay between its patches" with scenarios {
  with_tool(() => {
    picture = "#...#\n#...#\n#...#\n##.##"
    marks = drawn(picture)
    write_grids(picture, i => if marks.cells[i] { 50 } else if i == 2 { 0 } else { 100 })
    expect_summary(
      "marks people --corners 8 --polygons 1",
      "Old outline: 900 needlessly warned\nNew outline: 0 needlessly warned\n"
        + "Published the new outline: 1 polygon, 8 corners",
    )
  })
}

test "the old outline is drawn at the highest limit that fits" with scenarios {
  with_tool(() => {
    picture = """
      ................
      ................
      ....###.........
      ....###.........
      ..#######.......
      ..#######...##..
      ..#######...##..
      ....###.........
      ....###.........
      ................
      ................
      """
    write_grids(picture, _ => 10)
    expect_summary("marks people --corners 12 --total 10", "Old outline: 140 needlessly warned")
  })
}

const square = "....\n.##.\n.##.\n...."

test "an outline whose coordinates are short enough is unchanged" with scenarios {
  (west, south, decimals, ring) = each(
    ("120", "14", 4, "[120.01,14.01],[120.03,14.01],[120.03,14.03],[120.01,14.03],[120.01,14.01]"),
    ("-0.03", "-0.02", 2, "[-0.02,-0.01],[0,-0.01],[0,0.01],[-0.02,0.01],[-0.02,-0.01]"),
  )
  with_tool(() => {
    write_grids_at(west, south, "0.01", square, _ => 10)
    expect_output(
      "marks people --corners 4 --decimals {decimals}",
      geojson(Limits(4, decimals: decimals), "0", "0", [ring]),
    )
  })
}

test "the limit on decimals follows the others, and counts aren't shortened" with scenarios {
  with_tool(() => {
    place = "ncols 3\nnrows 1\nxllcorner 500000\nyllcorner 1600000\ncellsize 100\n"
    write_file("marks", "{place}1 0 1\n")
    write_file("people", "{place}7 2.125 7\n")
    ring = "[500000,1600000],[500300,1600000],[500300,1600100],[500000,1600100],[500000,1600000]"
    expect_output(
      "marks people --decimals 0 --polygons 1 --total 4 --corners 4",
      geojson(Limits(4, total: 4, polygons: 1, decimals: 0), "2.125", "2.125", [ring]),
    )
  })
}

test "corners move outward to short coordinates" with scenarios {
  with_tool(() => {
    write_grids_at("120.00008", "14.00008", "0.00996", square, _ => 10)
    ring = "[120.01,14.01],[120.03,14.01],[120.03,14.03],[120.01,14.03],[120.01,14.01]"
    expect_output(
      "marks people --corners 4 --decimals 4",
      geojson(Limits(4, decimals: 4), "0", "0", [ring]),
      "New outline: 0 needlessly warned",
    )
  })
}

test "the old outline goes out if no short one holds the marks and stays near the grid"
    with scenarios {
  with_tool(() => {
    write_grids_at("120.005", "14", "0.01", "##.\n##.", _ => 10)
    outcome = run_command("marks people --corners 4 --decimals 2")
    expect outcome.exit_code == 0
    expect outcome.stdout.contains(`"new":{"failed_check":"a corner has too many decimals"}`)
    expect outcome.stdout.contains("[[[120,14],[120.03,14],[120.03,14.02],[120,14.02],[120,14]]]")
    expect outcome.stderr == """
      Old outline: 20 needlessly warned
      New outline: failed a check: a corner has too many decimals
      Published the old outline: 1 polygon, 4 corners
      It reaches beyond the grid, and anyone who lives there isn't counted

      """
  })
}

test "a grid that's cropped to its marks keeps its new outline" with scenarios {
  with_tool(() => {
    write_grids_at("120", "14", "0.000833333333", "##\n##", _ => 10)
    expect_summary("marks people --corners 4 --decimals 4", "Published the new outline")

    bay = "###......###\n".repeat(9) + "############\n".repeat(3)
    write_grids_at("120", "14", "0.000833333333", bay, _ => 10)
    expect_summary("marks people --corners 8 --decimals 4", "New outline: 0 needlessly warned")
  })
}

test "a short outline may stand under half a cell beyond the grid, and says so" with scenarios {
  with_tool(() => {
    write_grids_at("0.4", "0.4", "1.2", "#", _ => 10)
    ring = "[0,0],[2,0],[2,2],[0,2],[0,0]"
    expect_output(
      "marks people --corners 4 --decimals 0",
      geojson(Limits(4, decimals: 0), "0", "0", [ring], is_beyond_grid: true),
      "beyond the grid",
    )

    write_grids_at("0.5", "0.5", "1", "#", _ => 10)
    expect_summary("marks people --corners 4 --decimals 0", "Published the old outline")
  })
}

test "a patch isn't cut if short coordinates can't keep its interior out" with scenarios {
  with_tool(() => {
    picture = "########\n########\n########\n##....##\n########\n########"
    marks = drawn(picture)
    write_grids_at("120", "14", "0.005", picture, i => if marks.cells[i] { 10 } else { 50 })
    expect_summary(
      "marks people --corners 8 --decimals 2",
      "Old outline: 200 needlessly warned\nNew outline: 200 needlessly warned\n"
        + "Published the new outline: 1 polygon, 4 corners",
    )
  })
}

test "with no marks, there's nothing to shorten" with scenarios {
  with_tool(() => {
    write_grids_at("120.399583333333", "14.299583333333", "0.000833333333", "..\n..", _ => 5)
    expect_output(
      "marks people --corners 12 --decimals 8",
      geojson(Limits(12, decimals: 8), "0", "0", []),
    )
  })
}

// Writes a grid of one row, with cells of 0.01 degrees.
fn write_row(name: Str, no_data: Str, cells: Str, west: Str = "120") {
  place = "xllcorner {west}\nyllcorner 14\ncellsize 0.01\nNODATA_value {no_data}"
  write_file(name, "ncols {cells.words().count()}\nnrows 1\n{place}\n{cells}\n")
}

test "a huge NODATA_value may be rounded in the marks, and a small one may not" with scenarios {
  (no_data, cells) = each(
    ("9.969209968386869e+36", "1 0 9.96921e+36"),
    ("1e+20", "1.00002e+20 0 1.000005e+20"),
    ("9999", "9999.01 0 9999"),
  )
  with_tool(() => {
    write_row("marks", no_data, cells)
    write_row("people", "-9999", "10 10 10")
    first_cell = "[120,14],[120.01,14],[120.01,14.01],[120,14.01],[120,14]"
    expect_output("marks people --corners 4", geojson(Limits(4), "0", "0", [first_cell]))
  })
}

const whole_row = "[120,14],[120.04,14],[120.04,14.01],[120,14.01],[120,14]"

test "a huge NODATA_value may be rounded in the population" with scenarios {
  with_tool(() => {
    write_row("marks", "-9999", "1 0 0 1")
    write_row("people", "-3.4028234663852886e+38", "10 -3.40282e+38 7 10")
    expect_output(
      "marks people --corners 4 --polygons 1",
      geojson(Limits(4, polygons: 1), "7", "7", [whole_row]),
    )
  })
}

test "the two files may describe the same cells in different ways" with scenarios {
  with_tool(() => {
    write_grids("..\n..", _ => 10)
    write_file(
      "marks",
      "NROWS 2\r\nNCOLS 2\r\nXLLCENTER 120.005\r\nYLLCENTER 14.005\r\nCELLSIZE 1e-2\r\n"
        + "NODATA_VALUE nan\r\nnan 0.5 0\r\nnan\r\n",
    )
    ring = "[120.01,14.01],[120.02,14.01],[120.02,14.02],[120.01,14.02],[120.01,14.01]"
    expect_output("marks people -c 4", geojson(Limits(4), "0", "0", [ring]))
  })
}

test "the two grids may be a hundredth of a cell apart, and no more" with scenarios {
  with_tool(() => {
    write_row("marks", "-9999", "1 0 0 1")
    write_row("people", "-9999", "10 0.0004 1234.5006 10", west: "120.0001")
    expect_output(
      "marks people --corners 4 --polygons 1",
      geojson(Limits(4, polygons: 1), "1234.501", "1234.501", [whole_row]),
      "1,234.501 needlessly warned",
    )

    write_row("people", "-9999", "10 10 10 10", west: "120.00011")
    expect_refusal("marks people -c 4", "the grids differ in their size, position or cell size")
  })
}

test "a bad limit is refused by its name" with scenarios {
  (option, value) = each(
    ("--total", "3"),
    ("--total", "-4"),
    ("--total", "4.5"),
    ("--polygons", "0"),
    ("--polygons", "x"),
    ("--decimals", "9"),
    ("--decimals", "-1"),
    ("--decimals", "2.5"),
  )
  with_tool(() => {
    outcome = run_command("marks people --corners 4 {option} {value}")
    expect outcome.exit_code == 2 and outcome.stdout == ""
    expect outcome.stderr.lines()[0].contains(option)
  })
}

test "no marks make an advisory with no polygons" with scenarios {
  options = each("", " --total 4 --polygons 1")
  with_tool(() => {
    write_file("marks", "{header}0 0 0\n0 0 0\n")
    outcome = run_command("marks people -c 4{options}")
    expect outcome.exit_code == 0 and outcome.stdout.ends_with(`"features":[]}` + "\n")
  })
}

test "nothing is printed if neither outline is safe" with scenarios {
  Legacy.trace.answer_next([])
  with_tool(() => {
    expect run_command("marks people -c 4") == CommandResult {
      exit_code: 1,
      stderr: """
        Old outline: failed a check: row 2, column 1 is left out
        New outline: failed a check: row 2, column 1 is left out
        warnarea: neither outline passed the checks, so nothing is published

        """,
    }
  })
}

test "bad input is refused" with scenarios {
  with_tool(() => {
    write_file("short", "{header}1 2 3")
    write_file("moved", "{header.replace("120", "121")}1 2 3 4 5 6")
    expect_refusal("marks gone -c 4", "gone: no such file or folder")
    expect_refusal("short people -c 4", "short: the header promises 6 cells, but there are 3")
    expect_refusal("marks moved -c 4", "the grids differ in their size, position or cell size")
    expect run_command("marks people").exit_code == 2
    expect run_command("marks people -c 2").stderr.contains("has to be at least 3")
  })
}

test "a grid with a negative or a missing cell is refused by its file's name" with scenarios {
  with_tool(() => {
    write_grids("#.\n..", i => if i == 0 { -1 } else { 10 })
    expect_refusal(
      "marks people --corners 4",
      "people: row 2, column 1: expected a number from 0 up, or the NODATA_value",
    )

    write_grids("#.\n..", _ => 10)
    write_file("marks", "ncols 2\nnrows 2\nxllcorner 120\nyllcorner 14\ncellsize 0.01\n1 0\n0\n")
    expect_refusal("marks people -c 4", "marks: the header promises 4 cells, but there are 3")
  })
}

test "output that's lost is reported" with scenarios {
  with_tool(() => {
    process = start_command("marks people -c 8")
    process.close_output()
    expect process.wait_for_exit(1m) == 3
  })
}
