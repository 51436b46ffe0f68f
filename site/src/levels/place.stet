// Which pond is being played, and how that's written in the page's address.
import ./course
import ./level { Level }

pub type Place = numbered(Int)

pub fn Place.parse(text: Str) -> Place? {
  number = try text.parse_digits(10)
  if 1 <= number <= course.levels.size { :numbered(number) } else { none }
}

// The text that `parse` reads.
pub fn Place.code(self) -> Text {
  match self {
    :numbered(number) => "{number}"
  }
}

pub fn Place.level(self) -> Level {
  match self {
    :numbered(number) => course.levels[number - 1]
  }
}

pub fn Place.caption(self) -> Text {
  match self {
    :numbered(number) => "Pond {number} of {course.levels.size}"
  }
}
