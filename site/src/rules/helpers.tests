import ./picture { Picture }
import ./whirlpool { Whirlpool }

pub fn drawing(text: Str) -> Picture { Picture.parse(text) else panic("it isn't a picture") }

pub fn clockwise(size: Int, left: Int, top: Int) -> Whirlpool {
  Whirlpool { left, top, size, spin: :clockwise }
}

pub fn counterclockwise(size: Int, left: Int, top: Int) -> Whirlpool {
  Whirlpool { left, top, size, spin: :counterclockwise }
}
