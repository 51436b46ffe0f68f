// Where the numbers go. Each outline carries its number in two corners, so that it can be picked
// out without its color.
import ../play/layout { Point, middle_of }
import ../rules/whirlpool { Whirlpool }
import ./outlines { Outline }

// These are in cells.
pub const tag_width = 0.4
const least_inset = 0.01
const search_step = 0.05

// `outward` is the direction from a square's middle to that corner, both across and down.
pub table Corner | outward: F64 {
  top_left       | -1.0
  bottom_right   | 1.0
}

// A number on a disk, which is as near as it can be to one corner of its square.
pub data Tag { number: Int, square: Whirlpool, tint: Text, corner: Corner, middle: Point }

// The tags for outlines that have these numbers. An earlier outline has first choice of place.
pub fn tags_of(numbered: [(Int, Outline)]) -> List<Tag> {
  // No number covers another.
  claim every later in 0..result.size {
    every earlier in 0..later { are_apart(result[later].middle, result[earlier].middle) }
  }

  // A tag with no room on its line keeps others off its corner, and moves once they're all placed.
  var placed = List<Tag>(), crowded_out = List<Tag>()
  for (number, outline) in numbered {
    for corner in Corner.all {
      track = Track(outline.square, outline.inset, corner)
      tag = Tag { number, square: outline.square, tint: outline.tint, corner, middle: track.start }
      if track.spot_on_sides(placed, crowded_out) is some(middle) {
        placed.push(Tag { ..tag, middle })
      } else {
        crowded_out.push(tag)
      }
    }
  }

  for tag in crowded_out {
    if Track(tag.square, least_inset, tag.corner).spot_anywhere(placed) is some(middle) {
      placed.push(Tag { ..tag, middle })
    }
  }

  placed
}

// The square in which a tag's middle can lie. `start` is its corner where the tag would rather be.
type Track { corner: Corner, start: Point, width: F64 }

// The track that keeps a whole tag at least `inset` inside `square`.
fn Track.new(square: Whirlpool, inset: F64, corner: Corner) -> Track {
  reach = F64(square.size) / 2.0 - inset - tag_width / 2.0
  middle = middle_of(square)
  start = Point { x: middle.x + corner.outward * reach, y: middle.y + corner.outward * reach }
  Track { corner, start, width: 2.0 * reach }
}

// The spot that's this far in from the start.
fn Track.spot(self, across: F64, down: F64) -> Point {
  Point { x: @start.x - @corner.outward * across, y: @start.y - @corner.outward * down }
}

// The start itself, or else the nearest spot along one of its two sides that hides no number.
fn Track.spot_on_sides(self, placed: [Tag], crowded_out: [Tag]) -> Point? {
  claim if result is some(spot) { is_clear(spot, placed) }

  var slid = 0.0
  while slid <= @width {
    for spot in [@spot(slid, 0.0), @spot(0.0, slid)] {
      if is_clear(spot, placed) and is_clear(spot, crowded_out) { return spot }
    }

    slid += search_step
  }

  none
}

// The nearest spot to the start that hides no number. Each pass tries one diagonal.
fn Track.spot_anywhere(self, placed: [Tag]) -> Point? {
  claim if result is some(spot) { is_clear(spot, placed) }

  var slid = 0.0
  while slid <= 2.0 * @width {
    var down = max(slid - @width, 0.0)
    while down <= min(slid, @width) {
      spot = @spot(slid - down, down)
      if is_clear(spot, placed) { return spot }
      down += search_step
    }

    slid += search_step
  }

  none
}

fn is_clear(spot: Point, tags: [Tag]) -> Bool { tags.all(tag => are_apart(spot, tag.middle)) }

fn are_apart(a: Point, b: Point) -> Bool { (a.x - b.x).hypot(a.y - b.y) >= tag_width }
