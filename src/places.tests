fn parse_place(text: Str) -> Place? { parse_coordinates(text)?.place() }

test "one spot is one place, however it's written" {
  expect parse_place("38.72 -9.14") == Place { latitude: 38_720_000, longitude: -9_140_000 }
  expect parse_place("38.720, -9.14") == parse_place("+38.72   -9.14")
  expect parse_place("-16.8 -180") == Place { latitude: -16_800_000, longitude: 180_000_000 }
  expect parse_place("90 45") == Place { latitude: 90_000_000, longitude: 0 }
}

test "places are the same if they agree to a millionth of a degree" {
  expect parse_place(each("10.0000004 20.0000004", "9.9999996 19.9999996")) == parse_place("10 20")
  expect parse_place(each("10.000001 20", "10 20.000001")) != parse_place("10 20")
}

test "coordinates that aren't on the globe are refused" {
  expect parse_place(each("90.1 0", "0 -180.1", "nan 0", "1e300 0", "12", "1 2 3", "1,5 2,5"))
    is none
}

test "a comma parts the latitude from the longitude, and is never a decimal point" {
  expect parse_coordinates("41,90") == Coordinates.of(41, 90)
}
