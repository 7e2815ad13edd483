// Reads ESRI ASCII grids (.asc), which GDAL and most GIS tools can write.
part proofs/ascii_grid

import ./frame { Frame, Measure, measure_in, read_measure }
import ./marks { Marks, Side, max_side }
import ./people { People }

pub data GridError { message: Text }

// The file has this frame, and a value above zero in exactly the marked cells.
pub spec fn has_marks(file: [u8], frame: Frame, marks: Marks) -> Bool {
  words = words_of(file)
  is_frame_of(header_of(words, frame), frame)
    and marks.columns == frame.columns
    and marks.rows == frame.rows
    and every i, is_marked in marks.cells {
      value_at(words, frame, i) is some(value) and is_marked == (value > 0.0)
    }
}

// The file has this frame, and these people in its cells, to the nearest thousandth.
pub spec fn has_population(file: [u8], frame: Frame, population: [People]) -> Bool {
  words = words_of(file)
  is_frame_of(header_of(words, frame), frame)
    and population.size == frame.columns * frame.rows
    and every i, people in population {
      value_at(words, frame, i) is some(value) and (value * 1000.0).round().to_int() == people.units
    }
}

pub spec fn words_of(file: [u8]) -> [List<u8>] {
  (file.strip_prefix("\u{feff}") else file).word_list()
}

// A file's words end with its cells. Those before them are its header, in pairs of a name and a
// value. This is the value that the header gives to a field.
pub spec fn given(header: [List<u8>], field: Field) -> [u8]? {
  if header.size < 2 { return none }
  if header[header.size - 2].lower_ascii() == field.name { return header[header.size - 1] }
  given(header[..header.size - 2], field)
}

pub spec fn header_of(words: [List<u8>], frame: Frame) -> [List<u8>] {
  words[..max(words.size - frame.columns * frame.rows, 0)]
}

// The frame has the size and the place on the map that the header gives.
pub spec fn is_frame_of(header: [List<u8>], frame: Frame) -> Bool {
  given(header, :ncols) is some(columns)
    and parsed_int(columns) == frame.columns
    and given(header, :nrows) is some(rows)
    and parsed_int(rows) == frame.rows
    and is_given(header, :cellsize, frame.cell_size)
    and (is_given(header, :xllcorner, frame.west)
      or is_given(header, :xllcenter, frame.west + frame.cell_size / 2))
    and (is_given(header, :yllcorner, frame.south)
      or is_given(header, :yllcenter, frame.south + frame.cell_size / 2))
}

pub spec fn is_given(header: [List<u8>], field: Field, measure: Int) -> Bool {
  given(header, field) is some(word) and measure_in(word) == measure
}

// The value that the file has for a cell. Its rows begin with the northern one.
pub spec fn value_at(words: [List<u8>], frame: Frame, index: Int) -> F64? {
  (column, row) = (index % frame.columns, index / frame.columns)
  word = try words.get(words.size - (row + 1) * frame.columns + column)
  value_of(word, no_data_in(header_of(words, frame)))
}

// A cell is a number from 0 up, or has no data, which counts as zero. Any other word has no value.
pub spec fn value_of(word: [u8], no_data: F64?) -> F64? {
  value = float_in(word) else return if no_data is none and spells_nan(word) { 0.0 } else { none }
  if means_no_data(value, no_data) { 0.0 } else if value >= 0.0 { value } else { none }
}

pub spec fn spells_nan(word: [u8]) -> Bool {
  (word.strip_prefix("-") else word).lower_ascii() == "nan"
}

// A grid of 32-bit floats can't hold every NODATA_value, so it stores the nearest one that it can.
// A huge one may also be printed to just six digits.
pub spec fn means_no_data(value: F64, no_data: F64?) -> Bool {
  no_data is some(declared)
    and (value == declared
      or value == F64(F32(declared))
      or (declared.abs() >= 1e12 and (value - declared).abs() <= declared.abs() / 100_000.0))
}

pub spec fn no_data_in(header: [List<u8>]) -> F64? {
  if given(header, :nodata_value) is some(word) { float_in(word) } else { -9999.0 }
}

// No text in a program is longer than this, though one in a proof can be.
pub spec fn float_in(word: [u8]) -> F64? {
  if word.size <= 1 << 48 { word.to_float() } else { none }
}

// Any value above zero marks a cell. A cell with no data isn't marked.
pub fn read_marks(text: Str) -> (Frame, Marks) {
  claim if succeeds { has_marks(text, result.0, result.1) }

  (frame, cells) = read_cells<Bool>(text, value => value > 0.0)
  (frame, Marks { columns: frame.columns, rows: frame.rows, cells })
}

// Returns the people in each cell, in the same order as marks. Nobody lives in a cell with no data.
pub fn read_population(text: Str) -> (Frame, List<People>) {
  claim if succeeds { has_population(text, result.0, result.1) }

  (frame, cells) =
    read_cells<People>(text, value => People.units(try (value * 1000.0).round().to_int()))
  var total: People = 0
  for people in cells {
    total = total.checked_add(people) else fail too_many_people()
  }

  (frame, cells)
}

fn too_many_people() -> GridError { GridError { message: "there are too many people to count" } }

// Returns the cells from the south-west corner, though a file starts at the north-west. `convert`
// returns none for a value that's too large.
fn read_cells<T: Plain>(text: Str, convert: fn(F64) -> T?) -> (Frame, List<T>) {
  spec words = words_of(text)
  claim if succeeds {
    is_frame_of(header_of(words, result.0), result.0)
      and result.1.size == result.0.columns * result.0.rows
  }

  claim if succeeds {
    every i, cell in result.1 {
      value_at(words, result.0, i) is some(value) and identical(convert(value), some(cell))
    }
  }

  (header, body) = read_header(text.trim_prefix("\u{feff}"))
  frame = header.frame()
  no_data = header.no_data()
  expected = frame.columns * frame.rows

  var cells = List<T>()
  for word in body.words() {
    invariant cells.size + _rest.remaining().size == body.word_list().size
    invariant _rest.remaining() == body.word_list()[cells.size..]
    invariant every i, cell in cells {
      value_of(body.word_list()[i], no_data) is some(written)
        and identical(convert(written), some(cell))
    }

    value = cell_value(word, no_data) else {
      place = "row {cells.size / frame.columns + 1}, column {cells.size % frame.columns + 1}"
      fail GridError { message: "{place}: expected a number from 0 up, or the NODATA_value" }
    }

    cells.push(convert(value) else fail too_many_people())
  }

  if cells.size != expected {
    fail GridError { message: "the header promises {expected} cells, but there are {cells.size}" }
  }

  prove header_of(words, frame) == header.words
  prove identical(no_data, no_data_in(header_of(words, frame)))
  turn_upside_down(edit cells, frame.columns, frame.rows)
  prove every i in 0..cells.size {
    identical(
      value_at(words, frame, i),
      value_of(body.word_list()[flipped(i, frame.columns, cells.size)], no_data),
    )
  } by {
    cell_is_in_the_body(words, body.word_list(), frame, i)
  }

  (frame, cells)
}

fn turn_upside_down<T: Plain>(edit cells: [T], columns: Side, rows: Side) {
  require cells.size == columns * rows
  claim every i in 0..cells.size {
    0 <= flipped(i, columns, cells.size) < cells.size
      and identical(cells[i], (old cells)[flipped(i, columns, cells.size)])
  }

  cells.reverse()
  spec reversed = cells
  for row in 0..rows {
    invariant every i in row * columns..cells.size { identical(cells[i], reversed[i]) }

    start = row * columns
    cells[start..start + columns].reverse()
  }
}

fn is_nan(word: Str) -> Bool { word.trim_prefix("-").equals_no_case_ascii("nan") }

// A cell with no data has the value zero. `no_data` is none if such cells say nan.
fn cell_value(word: Str, no_data: F64?) -> F64? {
  claim identical(result, value_of(word, no_data))

  value = word.to_float() else return if no_data is none and is_nan(word) { 0.0 } else { none }
  if no_data is some(declared) {
    if value == declared or value == F64(F32(declared)) { return 0.0 }
    if declared.abs() >= 1e12 and (value - declared).abs() <= declared.abs() / 1e5 { return 0.0 }
  }

  if value >= 0.0 { value } else { none }
}

pub type Field =
  | ncols
  | nrows
  | xllcorner
  | xllcenter
  | yllcorner
  | yllcenter
  | cellsize
  | nodata_value

type Header { values: Map<Field, Text> = Map(), words: ProofOnly<List<List<u8>>> = proof_only([]) }
  claim every field: Field {
    if @values.get(field) is some(value) {
      given(@words, field) == value.bytes
    } else {
      given(@words, field) is none
    }
  }

fn Header.add(edit self, field: Field, name: Str, value: Str) {
  proved require name.lower_ascii() == field.name
  claim @words == old @words + [name.bytes, value.bytes]

  @values[field] = value
  @words = proof_only(@words + [name.bytes, value.bytes])
}

// Returns the header and the text after it.
fn read_header(text: Str) -> (Header, Str) {
  claim if succeeds { text.word_list() == result.0.words + result.1.word_list() }

  var header = Header {}, rest = text
  loop {
    invariant text.word_list() == header.words + rest.word_list()

    (line, after) = rest.trim_start().cut('\n')
    name = line.words().first() else break
    if not name[0].is_letter() or is_nan(name) { break }

    field = Field.from_name(name.lower_ascii())
      else fail GridError { message: "this isn't an ESRI ASCII grid with square cells" }
    if header.values.has(field) { fail GridError { message: "{field.name} is given twice" } }
    [_, value] = line.words().list()
      else fail GridError { message: "{field.name} has to have one value" }
    prove rest.word_list() == rest.trim_start().word_list()
    proof words_of_first_line(rest.trim_start())
    header.add(field, name, value)
    rest = after else ""
  }

  (header, rest)
}

fn Header.value(self, field: Field) -> Str {
  @values.get(field) else fail GridError { message: "the header has no {field.name}" }
}

fn Header.side(self, field: Field) -> Side {
  if @value(field).to_int() is some(count) and Side.of(count) is some(side) { return side }
  fail GridError { message: "{field.name} has to be from 1 to {max_side.with_commas()}" }
}

fn Header.measure(self, field: Field) -> Measure {
  read_measure(@value(field))
    else fail GridError { message: "{field.name} has to be a number below a billion" }
}

// The grid's west or south side, which a header may give by the first cell's centre.
fn Header.origin(self, corner: Field, centre: Field, cell_size: Measure) -> Measure {
  if not @values.has(centre) { return @measure(corner) }
  if @values.has(corner) {
    fail GridError { message: "the header has both {corner.name} and {centre.name}" }
  }

  @measure(centre) - cell_size / 2
}

fn Header.frame(self) -> Frame {
  claim if succeeds { is_frame_of(@words, result) }

  (columns, rows, cell_size) = (@side(:ncols), @side(:nrows), @measure(:cellsize))
  if cell_size <= 0 { fail GridError { message: "cellsize has to be above zero" } }
  west = @origin(:xllcorner, :xllcenter, cell_size)
  south = @origin(:yllcorner, :yllcenter, cell_size)
  Frame { columns, rows, west, south, cell_size }
}

// The value of a cell with no data, or none if it's nan.
fn Header.no_data(self) -> F64? {
  claim if succeeds { identical(result, no_data_in(@words)) }

  word = @values.get(:nodata_value) else return -9999.0  // This is the format's default.
  if word.to_float() is some(value) { return value }
  if is_nan(word) { return none }
  fail GridError { message: "NODATA_value has to be a number or nan" }
}
