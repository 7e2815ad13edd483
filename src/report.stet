// Writes an advisory as GeoJSON for programs, and sums it up for people.
import json
import ./advisory { Advisory, Fault, Method, Verdict, Verdicts }
import ./frame { Frame }
import ./geometry { Point, cell_steps }
import ./people { people_text }

table method_name(method: Method) -> Str {
  :convex => "old"
  :bayed  => "new"
}

fn fault_text(fault: Fault, frame: Frame) -> Text {
  match fault {
    :too_many_corners => "a polygon has too many corners"
    :crosses_itself => "a polygon crosses itself"
    // This counts as the file does, from 1 at the north-west.
    :leaves_out(cell) => "row {frame.rows - cell.row}, column {cell.column + 1} is left out"
  }
}

// People beyond the grid can't be counted, so the reader is told when a polygon goes there.
fn reaches_beyond_grid(advisory: Advisory, frame: Frame) -> Bool {
  advisory.outline.any(ring => ring.any(point => not is_on_grid(point, frame)))
}

fn is_on_grid(point: Point, frame: Frame) -> Bool {
  0 <= point.x <= frame.columns * cell_steps and 0 <= point.y <= frame.rows * cell_steps
}

pub fn geojson(advisory: Advisory, frame: Frame) -> Text {
  json.object()
    .text("type", "FeatureCollection")
    .int("corner_limit", advisory.limit)
    .text("published", method_name(advisory.method))
    .object("old", verdict_json(advisory.verdicts.convex, frame))
    .object("new", verdict_json(advisory.verdicts.bayed, frame))
    .bool("reaches_beyond_grid", reaches_beyond_grid(advisory, frame))
    .raw_list("features", advisory.outline.map(ring => feature_json(ring, frame)))
    .finish()
}

fn verdict_json(verdict: Verdict, frame: Frame) -> json.Writer {
  match verdict {
    :passed(count) => json.object().raw("needlessly_warned", people_text(count))
    :failed(fault) => json.object().text("failed_check", fault_text(fault, frame))
  }
}

fn feature_json(ring: [Point], frame: Frame) -> Text {
  var positions = ring.map(point => {
    (east, north) = frame.locate(point)
    "[{east},{north}]"
  })

  positions.push(positions[0])  // GeoJSON closes a ring by repeating its first corner.

  json.object()
    .text("type", "Feature")
    .object("properties", json.object().int("corners", ring.size))
    .object(
      "geometry",
      json.object().text("type", "Polygon").raw("coordinates", "[[{positions.join(",")}]]"),
    )
    .finish()
}

// A line for each method.
pub fn comparison(verdicts: Verdicts, frame: Frame) -> Text {
  "Old outline: {verdict_text(verdicts.convex, frame)}\nNew outline: {verdict_text(verdicts.bayed, frame)}"
}

fn verdict_text(verdict: Verdict, frame: Frame) -> Text {
  match verdict {
    :passed(count) => "{people_text(count).with_commas()} needlessly warned"
    :failed(fault) => "failed a check: {fault_text(fault, frame)}"
  }
}

pub fn summary(advisory: Advisory, frame: Frame) -> Text {
  polygons = advisory.outline.size.with_noun("polygon", "polygons")
  corners = advisory.outline.sum(ring => ring.size).with_noun("corner", "corners")
  var text = comparison(advisory.verdicts, frame)
  text.add("\nPublished the {method_name(advisory.method)} outline: {polygons}, {corners}")
  if reaches_beyond_grid(advisory, frame) {
    text.add("\nIt reaches beyond the grid, and anyone who lives there isn't counted")
  }

  text
}
