test "a place is read back from its code" (weather: Weather, seed: Seed) {
  expect Place.parse(Place.wild(weather, seed).code()) == :wild(weather, seed)
  expect Place.parse(Place.drawn(15).code()) == :drawn(15)
}

test "a damaged code names no place" {
  expect Place.parse(each("", "-1", "gust-", "gust--4", "gale-4", "gust-99999999999999999999"))
    is none
}

test "links are spelled as they always have been" {
  (code, place) = each(
    ("1", Place.drawn(1)),
    ("breeze-0", Place.wild(:breeze, 0)),
    ("gust-4294967296", Place.wild(:gust, 4294967296)),
    ("storm-9223372036854775807", Place.wild(:storm, Int.max_value())),
  )

  expect Place.parse(code) == place and place.code() == code
}

test "a seed that's one too large names no place" {
  expect Place.parse("storm-9223372036854775808") is none
}
