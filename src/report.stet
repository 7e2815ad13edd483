// Writes an advisory as GeoJSON for programs, and sums it up for people.
import json
import ./advisory { Advisory, Verdicts }
import ./checks { Fault, Method, Verdict, check_keeps_to_grid }
import ./frame { Frame, spells }
import ./geometry { Point }
import ./lattice { Lattice, Outline }
import ./limits { Limits }
import ./people { people_text }

const feature_start = `{"type":"Feature","properties":{"corners":`
const geometry_start = `},"geometry":{"type":"Polygon","coordinates":[[`
const feature_end = `]]}}`

table method_name(method: Method) -> Str {
  :convex => "old"
  :bayed  => "new"
}

fn fault_text(fault: Fault, frame: Frame) -> Text {
  match fault {
    :too_many_corners => "a polygon has too many corners"
    :crosses_itself => "a polygon crosses itself"
    :beyond_grid => "a polygon goes beyond the grid"
    :too_many_in_all => "the advisory has too many corners"
    :too_many_polygons => "the advisory has too many polygons"
    :too_many_decimals => "a corner has too many decimals"
    // This counts as the file does, from 1 at the north-west.
    :leaves_out(cell) => "row {frame.rows - cell.row}, column {cell.column + 1} is left out"
  }
}

fn reaches_beyond_grid(advisory: Advisory) -> Bool {
  not check_keeps_to_grid(advisory.outline, advisory.marks, :no_leeway)
}

// The text ends with a feature for each of the polygons, in order, and no others.
pub spec fn shows(text: [u8], outline: Outline, frame: Frame) -> Bool {
  any features: List<Text> {
    text.ends_with(`,"features":[` + features.join(",") + `]}`)
      and features.size == outline.rings.size
      and frame.can_place(outline.lattice)
      and every i, ring in outline.rings { is_feature(features[i], ring, outline.lattice, frame) }
  }
}

// The feature's one ring has each corner in turn, and then the first one again.
pub spec fn is_feature(text: [u8], ring: [Point], lattice: Lattice, frame: Frame) -> Bool {
  any positions: List<Text> {
    text
        == feature_start
          + signed_decimal(ring.size)
          + geometry_start
          + positions.join(",")
          + feature_end
      and positions.size == ring.size + 1
      and positions.last() == positions.first()
      and every i, point in ring { is_position(positions[i], point, lattice, frame) }
  }
}

pub spec fn is_position(text: [u8], point: Point, lattice: Lattice, frame: Frame) -> Bool {
  any east: Text {
    any north: Text {
      text == "[" + east + "," + north + "]"
        and spells(east, frame.place_of(point, lattice).x)
        and spells(north, frame.place_of(point, lattice).y)
    }
  }
}

pub fn geojson(advisory: Advisory) -> Text {
  require advisory.frame.can_place(advisory.outline.lattice)
  claim shows(result, advisory.outline, advisory.frame)

  (outline, frame) = (advisory.outline, advisory.frame)
  members = with_limits(json.object().text("type", "FeatureCollection"), advisory.limits)
    .text("published", method_name(advisory.method))
    .object("old", verdict_json(advisory.verdicts.convex, frame))
    .object("new", verdict_json(advisory.verdicts.bayed, frame))
    .bool("reaches_beyond_grid", reaches_beyond_grid(advisory))
    .finish()

  // The features are joined by hand, since a proof can't follow raw text through a json.Writer.
  features = outline.rings.map(ring => feature_json(ring, outline.lattice, frame))
  members.trim_suffix("\}") + `,"features":[` + features.join(",") + `]}`
}

fn with_limits(take members: json.Writer, limits: Limits) -> json.Writer {
  members = members.int("corner_limit", limits.corners)
  if limits.total is some(total) { members = members.int("total_limit", total) }
  if limits.polygons is some(most) { members = members.int("polygon_limit", most) }
  if limits.decimals is some(most) { members = members.int("decimal_limit", most) }
  members
}

fn verdict_json(verdict: Verdict, frame: Frame) -> json.Writer {
  match verdict {
    :passed(count) => json.object().raw("needlessly_warned", people_text(count))
    :failed(fault) => json.object().text("failed_check", fault_text(fault, frame))
  }
}

fn feature_json(ring: [Point], lattice: Lattice, frame: Frame) -> Text {
  claim is_feature(result, ring, lattice, frame)

  var positions = ring.map(point => position_json(point, lattice, frame))
  positions.push(positions[0])  // GeoJSON closes a ring by repeating its first corner.

  "{feature_start}{ring.size}{geometry_start}{positions.join(",")}{feature_end}"
}

fn position_json(point: Point, lattice: Lattice, frame: Frame) -> Text {
  claim is_position(result, point, lattice, frame)

  (east, north) = frame.locate(point, lattice)
  "[{east},{north}]"
}

// A line for each method.
pub fn comparison(verdicts: Verdicts, frame: Frame) -> Text {
  "Old outline: {verdict_text(verdicts.convex, frame)}\nNew outline: {verdict_text(verdicts.bayed, frame)}"
}

fn verdict_text(verdict: Verdict, frame: Frame) -> Text {
  match verdict {
    :passed(count) => "{people_text(count).with_commas()} needlessly warned"
    :failed(fault) => "failed a check: {fault_text(fault, frame)}"
  }
}

pub fn summary(advisory: Advisory) -> Text {
  polygons = advisory.outline.rings.size.with_noun("polygon", "polygons")
  corners = advisory.outline.rings.sum(ring => ring.size).with_noun("corner", "corners")
  var text = comparison(advisory.verdicts, advisory.frame)
  text.add("\nPublished the {method_name(advisory.method)} outline: {polygons}, {corners}")
  if reaches_beyond_grid(advisory) {
    text.add("\nIt reaches beyond the grid, and anyone who lives there isn't counted")
  }

  text
}
