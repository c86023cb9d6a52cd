// Places are whole numbers, so that "the same place" is an exact question.
import ./sphere

const degree = 1_000_000

type Latitude = Int where -90 * degree <= it <= 90 * degree
type Longitude = Int where -180 * degree < it <= 180 * degree

// In millionths of a degree. Each spot on Earth has just one Place, so == compares spots.
pub type Place { latitude: Latitude, longitude: Longitude }
  where latitude.abs() < 90 * degree or longitude == 0

// What the writer gave for a place. Unlike a Place, a pole keeps its longitude.
pub type Coordinates { latitude: Latitude, longitude: Longitude }

// Takes degrees north and degrees east, and returns none if either is out of range.
pub fn Coordinates.of(north: F64, east: F64) -> Coordinates? {
  latitude = try (north * F64(degree)).round().to_int(-90 * degree, 90 * degree)
  longitude = try (east * F64(degree)).round().to_int(-180 * degree, 180 * degree)
  Coordinates {
    latitude,
    longitude: if longitude == -180 * degree { 180 * degree } else { longitude },
  }
}

pub fn Coordinates.place(self) -> Place {
  Place {
    latitude: @latitude,
    longitude: if @latitude.abs() == 90 * degree { 0 } else { @longitude },
  }
}

// They're within half a degree each way, as if one town had been looked up twice, but they aren't
// the same place.
pub fn Coordinates.nearly_match(self, other: Coordinates) -> Bool {
  across = (@longitude - other.longitude).abs()
  (@latitude - other.latitude).abs() <= degree / 2
    and min(across, 360 * degree - across) <= degree / 2
    and @place() != other.place()
}

pub fn Place.point(self) -> sphere.Point {
  sphere.point(F64(@latitude) / F64(degree), F64(@longitude) / F64(degree))
}

// Reads coordinates such as "38.72 -9.14" or "38.72, -9.14".
pub fn parse_coordinates(text: Str) -> Coordinates? {
  (north, some(east)) = text.cut(if text.has(',') { ',' } else { ' ' }) else return none
  Coordinates.of(try north.trim().to_float(), try east.trim().to_float())
}
