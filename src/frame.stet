// Where a grid lies on the map. This is all in exact decimals, so that the coordinates that are
// printed are the very ones that were checked.
part proofs/frame

import ./geometry { Point, cell_steps }
import ./lattice { Lattice, Outline, Spot, steps }
import ./limits { DecimalLimit }
import ./marks { Side }

// A header's numbers are read to 20 decimal places. Two more let a cell be split into steps.
const places_read = 20
const places = 22

// A distance on the map, in its own degrees or metres, times 10 to the power of `places`.
pub type Measure = i128

// What a written number means: its digits, times 10 to the power of its exponent.
pub spec data Number { is_negative: Bool, digits: Int, exponent: Int }

pub spec fn number_in(word: [u8]) -> Number? {
  marker = word.find_where(c => c == 'e' or c == 'E') else word.size
  shift = if marker < word.size { try parsed_int(word[marker + 1..]) } else { 0 }
  mantissa = word[Int(word.starts_with("-") or word.starts_with("+"))..marker]
  point = mantissa.find('.') else mantissa.size
  fraction = mantissa[min(point + 1, mantissa.size)..]
  digits = mantissa[..point] + fraction
  if digits.size == 0 or not every c in digits { '0' <= c <= '9' } { return none }

  Number {
    is_negative: word.starts_with("-"),
    digits: value_of_digits(digits, 10),
    exponent: shift - fraction.size,
  }
}

// The number times 10 to the power of `kept`, without any decimal places that are then left.
pub spec fn Number.to_places(self, kept: Int) -> Int {
  shift = @exponent + kept
  size = if shift >= 0 { @digits * pow10(shift) } else { @digits / pow10(-shift) }
  if @is_negative { -size } else { size }
}

// The measure that a header's word stands for.
pub spec fn measure_in(word: [u8]) -> Int? {
  (try number_in(word)).to_places(places_read) * pow10(places - places_read)
}

// The text is exactly this measure, with nothing rounded and no zero at the end of its decimals.
pub spec fn spells(text: [u8], measure: Int) -> Bool {
  number_in(text) is some(number)
    and number.exponent >= -places
    and number.to_places(places) == measure
    and (number.exponent >= 0 or number.digits % 10 != 0)
}

// The measure can be written with this many decimal places.
pub spec fn is_short(measure: Int, decimals: DecimalLimit) -> Bool {
  measure % pow10(places - decimals) == 0
}

// The harm: a coordinate that passes the check is never printed too long for the alert form.
pub proof fn short_measure_is_printed_short(text: [u8], measure: Int, decimals: DecimalLimit) {
  require spells(text, measure), is_short(measure, decimals)
  claim number_in(text) is some(number) and -number.exponent <= decimals

  number = number_in(text) else return
  if -number.exponent > decimals {
    digits_end_in_zero(number.digits, number.exponent + places, places - decimals, measure)
  }
}

// What the last of those places is worth.
pub fn last_place(decimals: DecimalLimit) -> Measure {
  claim result == pow10(places - decimals)

  i128(10.pow(places - 8)) * 10.pow(8 - decimals)
}

// Reads a number such as 120.5 or 8.3e-03, if it's less than a billion in size.
pub fn read_measure(word: Str) -> Measure? {
  claim if result is some(measure) { measure_in(word) is some(meant) and measure == meant }

  // The float only settles the number's form and its size.
  if not (try word.to_float()).abs() < 1e9 { return none }

  marker = word.bytes.find_where(c => c is 'e' | 'E') else word.size
  shift = if marker < word.size { try word[marker + 1..].to_int() } else { 0 }
  mantissa = word.bytes[Int(word.starts_with("-") or word.starts_with("+"))..marker]
  (whole, fraction) = mantissa.cut('.')
  digits = concat([whole, fraction else []])
  if digits.is_empty() or not digits.all(c => c.is_digit()) { return none }

  units = leading_digits(digits, try shift.checked_add(whole.size + places_read))
  units * if word.starts_with("-") { -100 } else { 100 }
}

// The number that the first `count` digits make, with zeros after them if there are too few.
fn leading_digits(digits: [u8], count: Int) -> i128 {
  proved require every c in digits { '0' <= c <= '9' }
  claim result
    == Number {
      is_negative: false,
      digits: value_of_digits(digits, 10),
      exponent: count,
    }.to_places(-digits.size)

  var units: i128 = 0
  kept = count.clamp(0, digits.size)
  for i in 0..kept {
    invariant units == value_of_digits(digits[..i], 10)

    units = units * 10 + (digits[i] - '0')
  }

  proof dropping_digits_divides(digits, count)
  if units == 0 { return 0 }  // Zero may have any exponent, however large.
  for i in kept..count {
    invariant units == value_of_digits(digits[..kept], 10) * pow10(i - kept)

    units *= 10
  }

  units
}

fn measure_text(measure: Measure) -> Text {
  claim spells(result, measure)

  digits = measure.abs().text().pad_start(places + 1, '0')
  proof padding_keeps_value(measure.abs(), places + 1)
  point = digits.size - places
  var end = digits.size
  while end > point and digits[end - 1] == '0' {
    invariant value_of_digits(digits[..end], 10) * pow10(digits.size - end) == measure.abs()

    end -= 1
  }

  sign = if measure < 0 { "-" } else { "" }
  fraction = if end > point { ".{digits[point..end]}" } else { "" }
  text = "{sign}{digits[..point]}{fraction}"
  proof plain_number_reads_back(text, measure < 0, digits[..end], point)
  text
}

// A cell's size divides into steps exactly, so that no corner's place is rounded.
pub data Frame { columns: Side, rows: Side, west: Measure, south: Measure, cell_size: Measure }
  where cell_size > 0 and cell_size % cell_steps == 0

// Whether two grids have the same cells. Tools round a header differently, so their sides may be up
// to a hundredth of a cell apart.
pub spec fn Frame.has_cells_of(self, other: Frame) -> Bool {
  @columns == other.columns
    and @rows == other.rows
    and @is_near(@west, other.west)
    and @is_near(@south, other.south)
    and @is_near(@west + @columns * @cell_size, other.west + other.columns * other.cell_size)
    and @is_near(@south + @rows * @cell_size, other.south + other.rows * other.cell_size)
}

pub spec fn Frame.is_near(self, side: Int, other: Int) -> Bool {
  100 * (side - other).abs() <= @cell_size
}

pub fn Frame.check_has_cells_of(self, other: Frame) -> Bool {
  claim result == @has_cells_of(other)

  (west_gap, south_gap) = (@west - other.west, @south - other.south)
  growth = @cell_size - other.cell_size
  gaps = [west_gap, south_gap, west_gap + growth * @columns, south_gap + growth * @rows]
  @columns == other.columns
    and @rows == other.rows
    and gaps.all(gap => gap.abs() <= @cell_size / 100)
}

// The lattice's unit is a whole measure, so its points have exact places on the map.
pub fn Frame.can_place(self, lattice: Lattice) -> Bool { @cell_size % lattice.cell == 0 }

pub spec fn Frame.place_of(self, point: Point, lattice: Lattice) -> Spot {
  unit = @cell_size / lattice.cell
  Spot { x: @west + unit * lattice.spot(point).x, y: @south + unit * lattice.spot(point).y }
}

fn Frame.measures_of(self, point: Point, lattice: Lattice) -> (Measure, Measure) {
  claim result.0 == @place_of(point, lattice).x and result.1 == @place_of(point, lattice).y

  unit = @cell_size / lattice.cell
  (@west + unit * lattice.x_of(point), @south + unit * lattice.y_of(point))
}

// The point's place on the map, east and then north.
pub fn Frame.locate(self, point: Point, lattice: Lattice = steps) -> (Text, Text) {
  claim spells(result.0, @place_of(point, lattice).x)
  claim spells(result.1, @place_of(point, lattice).y)

  (east, north) = @measures_of(point, lattice)
  (measure_text(east), measure_text(north))
}

// No coordinate has more decimal places than the limit, if there is one.
pub spec fn Frame.has_short_corners(self, outline: Outline, limit: DecimalLimit?) -> Bool {
  limit is not some(decimals) or every ring in outline.rings {
    every point in ring {
      is_short(@place_of(point, outline.lattice).x, decimals)
        and is_short(@place_of(point, outline.lattice).y, decimals)
    }
  }
}

pub fn Frame.check_has_short_corners(self, outline: Outline, limit: DecimalLimit?) -> Bool {
  claim result == @has_short_corners(outline, limit)

  unit = last_place(limit else return true)
  outline.rings.all(ring => ring.all(point => {
    (east, north) = @measures_of(point, outline.lattice)
    east % unit == 0 and north % unit == 0
  }))
}
