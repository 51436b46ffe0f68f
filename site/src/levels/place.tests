test "a place is read back from its code" (weather: Weather, seed: u32) {
  expect Place.parse(Place.wild(weather, seed).code()) == :wild(weather, seed)
  expect Place.parse(Place.numbered(15).code()) == :numbered(15)
}

test "a damaged code names no place" {
  expect Place.parse(each("", "-1", "gust-", "gust--4", "gale-4", "gust-99999999999999999999"))
    is none
}
