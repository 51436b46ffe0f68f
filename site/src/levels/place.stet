// Which pond is being played, and how that's written in the page's address.
import ./course
import ./level { Level }
import ./made { Made }
import ./made_code
import ./wild { Seed, Weather, wild_level }

// Drawn ponds are numbered from 1.
pub type Place = drawn(number: Int) | wild(weather: Weather, seed: Seed) | made(Made)

// Reads "7", "gust-1234" or the code of a made pond.
pub fn Place.parse(text: Str) -> Place? {
  // No address leads past either end of the course.
  claim if result is some(:drawn(number)) { 1 <= number <= course.levels.size }

  if text.starts_with(made_code.prefix) { return :made(try made_code.made_from(text)) }
  if text.cut('-') is (name, some(seed)) {
    return :wild(try Weather.from_name(name), try seed.parse_digits(10))
  }

  number = try text.parse_digits(10)
  if 1 <= number <= course.levels.size { :drawn(number) } else { none }
}

// The text that `parse` reads.
pub fn Place.code(self) -> Text {
  match self {
    :drawn(number) => "{number}"
    :wild(weather, seed) => "{weather.name}-{seed}"
    :made(made) => made_code.code_of(made)
  }
}

// The address of any pond leads back to that pond.
pub proof fn code_reads_back(place: Place) {
  require if place is :drawn(number) { 1 <= number <= course.levels.size }
  claim Place.parse(place.code()) == place

  if place is :made(made) { made_code.reads_back(made) }
}

pub fn Place.level(self) -> Level {
  match self {
    :drawn(number) => course.levels[number - 1]
    :wild(weather, seed) => wild_level(weather, seed)
    :made(made) => made.level()
  }
}

pub fn Place.caption(self) -> Text {
  match self {
    :drawn(number) => "Pond {number} of {course.levels.size}"
    :wild(_, seed) => "Wild water, no. {seed}"
    :made(_) => "Made by hand"
  }
}
