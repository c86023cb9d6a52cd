// Places are whole numbers, so that "the same place" is an exact question.
import ./sphere

const degree = 1_000_000

type Latitude = Int where -90 * degree <= it <= 90 * degree
type Longitude = Int where -180 * degree < it <= 180 * degree

// In millionths of a degree. Each spot on Earth has just one Place, so == compares spots.
pub type Place { latitude: Latitude, longitude: Longitude }
  where latitude.abs() < 90 * degree or longitude == 0

// Takes degrees north and degrees east, and returns none if either is out of range.
pub fn Place.of(north: F64, east: F64) -> Place? {
  latitude = try (north * F64(degree)).round().to_int(-90 * degree, 90 * degree)
  longitude = try (east * F64(degree)).round().to_int(-180 * degree, 180 * degree)
  if latitude.abs() == 90 * degree { return Place { latitude, longitude: 0 } }
  Place { latitude, longitude: if longitude == -180 * degree { 180 * degree } else { longitude } }
}

pub fn Place.point(self) -> sphere.Point {
  sphere.point(F64(@latitude) / F64(degree), F64(@longitude) / F64(degree))
}

// Reads coordinates such as "38.72 -9.14" or "38.72, -9.14".
pub fn parse_place(text: Str) -> Place? {
  (north, some(east)) = text.cut(if text.has(',') { ',' } else { ' ' }) else return none
  Place.of(try north.trim().to_float(), try east.trim().to_float())
}

test "one spot is one place, however it's written" {
  expect parse_place("38.72 -9.14") == Place { latitude: 38_720_000, longitude: -9_140_000 }
  expect parse_place("38.720, -9.14") == parse_place("+38.72   -9.14")
  expect parse_place("-16.8 -180") == Place { latitude: -16_800_000, longitude: 180_000_000 }
  expect parse_place("90 45") == Place { latitude: 90_000_000, longitude: 0 }
}

test "places are the same if they agree to a millionth of a degree" {
  expect parse_place(each("10.0000004 20.0000004", "9.9999996 19.9999996")) == parse_place("10 20")
  expect parse_place(each("10.000001 20", "10 20.000001")) != parse_place("10 20")
}

test "coordinates that aren't on the globe are refused" {
  expect parse_place(each("90.1 0", "0 -180.1", "nan 0", "1e300 0", "12", "1 2 3", "1,5 2,5"))
    is none
}
