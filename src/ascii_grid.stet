// Reads ESRI ASCII grids (.asc), which GDAL and most GIS tools can write.
import ./frame { Frame, Measure, read_measure }
import ./marks { Marks, Side, max_side }
import ./people { People }

pub data GridError { message: Text }

// Any value above zero marks a cell. A cell with no data isn't marked.
pub fn read_marks(text: Str) -> (Frame, Marks) {
  (frame, cells) = read_cells<Bool>(text, value => value > 0.0)
  (frame, Marks { columns: frame.columns, rows: frame.rows, cells })
}

// Returns the people in each cell, in the same order as marks. Nobody lives in a cell with no data.
pub fn read_population(text: Str) -> (Frame, List<People>) {
  var total = 0
  read_cells<People>(text, value => {
    units = (value * 1000.0).round().to_int() else fail too_many_people()
    total = total.checked_add(units) else fail too_many_people()
    People.units(units)
  })
}

fn too_many_people() -> GridError { GridError { message: "there are too many people to count" } }

// Returns the cells from the south-west corner, though a file starts at the north-west.
fn read_cells<T: Plain>(text: Str, convert: fn(F64) -> T fails GridError) -> (Frame, List<T>) {
  (header, body) = read_header(text.trim_prefix("\u{feff}"))
  frame = header.frame()
  no_data = header.no_data()
  expected = frame.columns * frame.rows

  var cells = List<T>()
  for word in body.words() {
    value = cell_value(word, no_data) else {
      place = "row {cells.size / frame.columns + 1}, column {cells.size % frame.columns + 1}"
      fail GridError { message: "{place}: expected a number from 0 up, or the NODATA_value" }
    }

    cells.push(convert(value))
  }

  if cells.size != expected {
    fail GridError { message: "the header promises {expected} cells, but there are {cells.size}" }
  }

  cells.reverse()
  for start in 0..expected by frame.columns { cells[start..start + frame.columns].reverse() }
  (frame, cells)
}

type NoData = number(F64) | nan

fn is_nan(word: Str) -> Bool { word.trim_prefix("-").equals_no_case_ascii("nan") }

// A cell with no data has the value zero.
fn cell_value(word: Str, no_data: NoData) -> F64? {
  value = word.to_float() else return if no_data is :nan and is_nan(word) { 0.0 } else { none }
  if no_data == :number(value) { 0.0 } else if value >= 0.0 { value } else { none }
}

type Field = ncols | nrows | xllcorner | xllcenter | yllcorner | yllcenter | cellsize | nodata_value
type Header { values: Map<Field, Text> = Map() }

// Returns the header and the text after it.
fn read_header(text: Str) -> (Header, Str) {
  var header = Header {}, rest = text
  loop {
    (line, after) = rest.trim_start().cut('\n')
    name = line.words().first() else break
    if not name[0].is_letter() or is_nan(name) { break }

    field = Field.from_name(name.lower_ascii())
      else fail GridError { message: "this isn't an ESRI ASCII grid with square cells" }
    if header.values.has(field) { fail GridError { message: "{field.name} is given twice" } }
    header.values[field] = line[name.size..].trim()
    rest = after else ""
  }

  (header, rest)
}

fn Header.value(self, field: Field) -> Str {
  @values.get(field) else fail GridError { message: "the header has no {field.name}" }
}

fn Header.side(self, field: Field) -> Side {
  if @value(field).to_int() is some(count) and Side.of(count) is some(side) { return side }
  fail GridError { message: "{field.name} has to be from 1 to {max_side.with_commas()}" }
}

fn Header.measure(self, field: Field) -> Measure {
  read_measure(@value(field))
    else fail GridError { message: "{field.name} has to be a number below a billion" }
}

// The grid's west or south side, which a header may give by the first cell's centre.
fn Header.origin(self, corner: Field, centre: Field, cell_size: Measure) -> Measure {
  if not @values.has(centre) { return @measure(corner) }
  if @values.has(corner) {
    fail GridError { message: "the header has both {corner.name} and {centre.name}" }
  }

  @measure(centre) - cell_size / 2
}

fn Header.frame(self) -> Frame {
  (columns, rows, cell_size) = (@side(:ncols), @side(:nrows), @measure(:cellsize))
  if cell_size <= 0 { fail GridError { message: "cellsize has to be above zero" } }
  west = @origin(:xllcorner, :xllcenter, cell_size)
  south = @origin(:yllcorner, :yllcenter, cell_size)
  Frame { columns, rows, west, south, cell_size }
}

fn Header.no_data(self) -> NoData {
  word = @values.get(:nodata_value) else return :number(-9999.0)  // This is the format's default.
  if is_nan(word) { return :nan }
  :number(word.to_float() else fail GridError { message: "NODATA_value has to be a number or nan" })
}
