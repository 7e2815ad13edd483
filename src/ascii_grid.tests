import random
import ./geometry { Point }
import ./samples { drawn, grid_text, scattered, settled }

const header = "ncols 3\nnrows 2\nxllcorner 120\nyllcorner 14\ncellsize 0.5\n"

fn refusal(text: Str) -> Text {
  _ = read_population(text) catch e { return e.message }
  "accepted"
}

test "the first row in the file is the northern one" {
  (frame, marks) = read_marks("{header}1 0 0\n0 3 0.5\n")
  expect marks == drawn("#..\n.##")
  expect frame.locate(Point { x: 75, y: 50 }) == ("121.5", "15")
}

test "people are counted to a thousandth" {
  (_, people) = read_population("{header}1 2.5 1e3\n0.0004 0.0006 -9999\n")
  expect people.map(count => count.units) == [0, 1, 0, 1000, 2500, 1_000_000]
}

test "a cell with no data is unmarked" {
  no_data = each("255", "-3.4028234663852886e+38", "nan", "-NaN")
  (_, marks) = read_marks("{header}NODATA_value {no_data}\n{no_data} 1 0\n0 0 {no_data}")
  expect marks == drawn(".#.\n...")
}

// A 32-bit grid can't hold these exactly, so its cells have other digits than its header.
test "a 32-bit grid's cells with no data are unmarked, and have nobody in them" {
  (declared, stored) = each(
    ("1e+20", "1.0000000200408773427e+20"),
    ("-3.3999999999999999612e+38", "-3.3999999521443642491e+38"),
  )
  text = "{header}NODATA_value {declared}\n{stored} 1 0\n0 0 {stored}"
  expect read_marks(text).1 == drawn(".#.\n...")
  expect read_population(text).1.map(count => count.units) == [0, 0, 0, 0, 1000, 0]
}

// The harm runs both ways: an empty cell that's warned, or a marked one that's taken to be empty.
test "no data is what either kind of grid stores for it, and below 1e12 nothing near that" (
  digits: u32,
  exponent: u8,
) {
  declared = "{Int(digits) + 1}e{Int(exponent) % 58 - 30}".to_float() else panic("it's a number")
  stored = F32(declared)
  (below, above) = (F64(stored.nextafter(0.0)), F64(stored.nextafter(F32.max_value())))
  cells = "{declared} {F64(stored)} 0\n{below} {above} {declared * 1.000_000_000_001}"
  expect read_marks("{header}NODATA_value {declared}\n{cells}").1
    == drawn(if declared < 1e12 { "...\n###" } else { "...\n..." })
}

test "a huge NODATA_value of either sign is known by any six or more of its first digits" (
  seed: Int,
) {
  var rng = random.new(seed)
  (sign, exponent) = (each("", "-"), rng.between(12, if rng.chance(0.5) { 38 } else { 307 }))
  digits = "{rng.between(1, 9)}.{rng.below(10.pow(15)).zero_pad(15)}"
  cells = [6, 7, 8, 9, 12, 15].map(kept => "{sign}{digits[..kept + 1]}e+{exponent}")
  text = "{header}NODATA_value {sign}{digits}e+{exponent}\n{cells.join(" ")}"
  expect read_marks(text).1 == drawn("...\n...")
  expect read_population(text).1.all(people => people == 0)
}

test "a NODATA_value may be rounded only from 1e12 up, and by a hundred-thousandth at most" {
  cells = "999990000000 1000000500000 1000010000000\n999989999999 1 1000010000001"
  expect read_marks("{header}NODATA_value 1e12\n{cells}").1 == drawn("...\n###")
  expect read_marks("{header}NODATA_value {each("999999999999", "-1e12")}\n{cells}").1
    == drawn("###\n###")
  expect refusal("{header}NODATA_value -1e12\n-1000010000000 -1000010000001 0\n0 0 0")
    == "row 1, column 2: expected a number from 0 up, or the NODATA_value"
}

test "a header may be in any order and case, and rows may be wrapped" {
  text = "\u{feff}CELLSIZE\t.5\r\n\r\n nRows 2\r\nncols 3\r\nxllcenter 120.25\r\nyllcenter 14.25\r\n1 0\r\n0 0 1\r\n1"
  expect read_marks(text) == read_marks("{header}1 0 0\n0 1 1\n")
}

// The claims only say that a grid isn't misread, so this says that it isn't refused.
test "a grid of any shape is accepted, and reads back" (seed: Int) {
  marks = scattered(seed, 9)
  population = settled(seed, marks)
  place = "xllcorner 120\nyllcorner 14\ncellsize 0.5"
  gap = each(" ", "\t", "\r\n")
  flags = marks.cells.map(is_marked => "{Int(is_marked)}")
  counts = population.map(people => people.text())
  expect read_marks(grid_text(flags, marks.columns, place, gap)).1 == marks
  expect read_population(grid_text(counts, marks.columns, place, gap)).1 == population
}

test "a bad cell is refused by its place" {
  expect refusal("{header}0 0 0\n0 {each("-1", "x", "nan", "inf", "1,5")} 0")
    == "row 2, column 2: expected a number from 0 up, or the NODATA_value"
}

test "a file with too few or too many cells is refused" {
  expect refusal("{header}0 0 0 0 0") == "the header promises 6 cells, but there are 5"
  expect refusal("{header}0 0 0 0 0 0 0") == "the header promises 6 cells, but there are 7"
  expect refusal(header.replace(" 3", " 1000000").replace(" 2", " 1000000"))
    == "the header promises 1000000000000 cells, but there are 0"
}

test "a population that can't be added up is refused" {
  expect refusal("{header}{each("1e300 0", "5e15 5e15")} 0 0 0 0")
    == "there are too many people to count"
}

test "a bad header is refused" {
  expect refusal("") == "the header has no ncols"
  expect refusal("{header}dx 1\n") == "this isn't an ESRI ASCII grid with square cells"
  expect refusal(header.replace(" 0.5", each("", " 0.5 0.5"))) == "cellsize has to have one value"
  expect refusal("{header}nrows 2\n") == "nrows is given twice"
  expect refusal("{header}xllcenter 1\n") == "the header has both xllcorner and xllcenter"
  expect refusal("{header}nodata_value none\n") == "NODATA_value has to be a number or nan"
  expect refusal(header.replace(" 3", " 0")) == "ncols has to be from 1 to 1,000,000"
  expect refusal(header.replace("0.5", "0")) == "cellsize has to be above zero"
  expect refusal(header.replace("120", "east")) == "xllcorner has to be a number below a billion"
}

test "a damaged file is read or refused, without a panic" (position: u16, new_byte: u8?) {
  var bytes = concat([header, "NODATA_value -1\n1 2.5 1e3\n0 -1 7\n"])
  index = Int(position) % bytes.size
  if new_byte is some(byte) { bytes[index] = byte } else { bytes.truncate(index) }
  _ = refusal(bytes.utf8_lossy())
}
