// Where a grid lies on the map. This is all in exact decimals, so that the coordinates that are
// printed are the very ones that were checked.
import ./geometry { Coordinate, Point, cell_steps }
import ./marks { Side }

// A header's numbers are read to 20 decimal places. Two more let a cell be split into steps.
const places_read = 20
const places = 22

// A distance on the map, in its own degrees or metres, times 10 to the power of `places`.
pub type Measure = i128

// Reads a number such as 120.5 or 8.3e-03, if it's less than a billion in size.
pub fn read_measure(word: Str) -> Measure? {
  value = try word.to_float()
  if not value.abs() < 1e9 { return none }
  if value == 0.0 { return 0 }

  lower = word.lower_ascii()
  (mantissa, exponent) = lower.cut('e')
  (whole, fraction) = mantissa.trim_prefix("-").trim_prefix("+").cut('.')
  digits = "{whole}{fraction else ""}"
  shift = try (exponent else "0").to_int()

  var units: Measure = 0
  for i in 0..whole.size + shift + places_read {
    units = units * 10 + if i < digits.size { try digits[i].to_digit(10) } else { 0 }
  }

  units * if value < 0.0 { -100 } else { 100 }
}

fn measure_text(measure: Measure) -> Text {
  digits = measure.abs().text().pad_start(places + 1, '0')
  point = digits.size - places
  sign = if measure < 0 { "-" } else { "" }
  "{sign}{digits[..point]}.{digits[point..]}".without_trailing_zeros()
}

pub data Frame { columns: Side, rows: Side, west: Measure, south: Measure, cell_size: Measure }

// Whether two grids have the same cells. Tools round a header differently, so their sides may be up
// to a hundredth of a cell apart.
pub fn Frame.matches(self, other: Frame) -> Bool {
  (west_gap, south_gap) = (@west - other.west, @south - other.south)
  growth = @cell_size - other.cell_size
  gaps = [west_gap, south_gap, west_gap + growth * @columns, south_gap + growth * @rows]
  @columns == other.columns
    and @rows == other.rows
    and gaps.all(gap => gap.abs() <= @cell_size / 100)
}

// The point's place on the map, east and then north.
pub fn Frame.locate(self, point: Point) -> (Text, Text) {
  (measure_text(@west + @distance(point.x)), measure_text(@south + @distance(point.y)))
}

fn Frame.distance(self, steps: Coordinate) -> Measure { @cell_size / cell_steps * steps }
