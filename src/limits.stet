// What an advisory has room for.
import ./geometry { CornerLimit, Polygons }

pub type TotalLimit = Int where it >= 4, "has to be at least 4"
pub type PolygonLimit = Int where it >= 1, "has to be at least 1"
pub type DecimalLimit = Int where 0 <= it <= 8, "has to be from 0 to 8"

// `corners` is for each polygon, and `total` for all of them together. `decimals` is the most
// decimal places in a coordinate.
pub data Limits {
  corners: CornerLimit,
  total: TotalLimit?,
  polygons: PolygonLimit?,
  decimals: DecimalLimit?,
}

pub fn Limits.new(
  corners: CornerLimit,
  total: TotalLimit? = none,
  polygons: PolygonLimit? = none,
  decimals: DecimalLimit? = none,
) -> Limits {
  Limits { corners, total, polygons, decimals }
}

// A corner that two polygons share counts in each.
pub spec fn corners_in(outline: Polygons) -> Int { outline.sum(ring => ring.size) }

// The outline keeps the limits on the whole advisory.
pub spec fn fits(outline: Polygons, limits: Limits) -> Bool {
  (limits.total is not some(total) or corners_in(outline) <= total)
    and (limits.polygons is not some(most) or outline.size <= most)
}

pub fn Limits.check_fits(self, outline: Polygons) -> Bool {
  claim result == fits(outline, self)

  @has_corners_for(outline) and @has_polygons_for(outline)
}

pub fn Limits.has_corners_for(self, outline: Polygons) -> Bool {
  @total is not some(total) or outline.sum(ring => ring.size) <= total
}

pub fn Limits.has_polygons_for(self, outline: Polygons) -> Bool {
  @polygons is not some(most) or outline.size <= most
}

// The limit on each polygon's own corners is no part of whether an outline fits.
pub fn is_each_within(outline: Polygons, limit: CornerLimit) -> Bool {
  outline.all(ring => ring.size <= limit)
}

// The most corners that any one polygon can have.
pub fn Limits.for_one_polygon(self) -> CornerLimit { min(@corners, @total else @corners) }

// How many polygons of four corners there's room for.
pub fn Limits.polygon_room(self) -> Int {
  min(@polygons else Int.max_value(), (@total else Int.max_value()) / 4)
}
