// Keeps overlapping squares apart. Each gets a color, a line of its own, and two
// corners that carry its number, so that it can be picked out without the color too.
import ../play/layout { Point, middle_of }
import ../rules/whirlpool { Whirlpool }

// These are in cells.
pub const tag_width = 0.4
const least_inset = 0.01
const first_inset = 0.07
const widest_lane = 0.11
const all_lanes = 0.3
const search_step = 0.05

// Gold is left for the hint, and white for the paddle.
const tints: List<Text> = [
  "#b8f1f5", "#ff9ed2", "#c8f56e", "#7db9ff", "#ffc9a0", "#5fe8c0", "#dcc2ff",
]

// `inset` is how far inside the square its line is drawn.
pub data Outline { square: Whirlpool, tint: Text, inset: F64 }

pub fn outlines_of(squares: [Whirlpool]) -> List<Outline> {
  var lanes = List<Int>()
  for square in squares {
    var used = Set<Int>(), lane = 0
    for earlier, its_lane in lanes {
      if share_an_edge(squares[earlier], square) { used.add(its_lane) }
    }

    while used.has(lane) { lane += 1 }
    lanes.push(lane)
  }

  // In a crowd the lanes narrow, so that a small square doesn't shrink out of its cells.
  lane_width = min(widest_lane, all_lanes / F64(max(lanes.max() else 0, 1)))
  List.filled_by(squares.size, at => Outline {
    square: squares[at],
    tint: tints[at % tints.size],
    inset: first_inset + lane_width * F64(lanes[at]),
  })
}

// Squares that only touch are drawn on either side of the line between them.
fn share_an_edge(a: Whirlpool, b: Whirlpool) -> Bool {
  a.overlaps(b)
    and (a.left == b.left
      or a.top == b.top
      or a.left + a.size == b.left + b.size
      or a.top + a.size == b.top + b.size)
}

// A number that's tucked into a corner of its outline. `way` is -1 at top left and 1 at bottom
// right.
pub data Tag { number: Int, square: Whirlpool, tint: Text, middle: Point, way: F64 }

// The tags for outlines that have these numbers. An earlier outline has first choice of place.
pub fn tags_of(numbered: [(Int, Outline)]) -> List<Tag> {
  // No number covers another.
  claim every later in 0..result.size {
    every earlier in 0..later { are_apart(result[later].middle, result[earlier].middle) }
  }

  // Those with no room on their lines wait in their corners, and move once the rest are placed.
  var tags = List<Tag>(), waiting = List<Tag>()
  for (number, outline) in numbered {
    for way in [-1.0, 1.0] {
      tag = Tag {
        number,
        square: outline.square,
        tint: outline.tint,
        middle: outline.corner(way),
        way,
      }

      if outline.spot_on_line(way, tags, waiting) is some(middle) {
        tags.push(Tag { ..tag, middle })
      } else {
        waiting.push(tag)
      }
    }
  }

  for tag in waiting {
    if tag.spot_in_square(tags) is some(middle) { tags.push(Tag { ..tag, middle }) }
  }

  tags
}

// How far across and down from the square's middle a tag in the outline's corner is.
fn Outline.reach(self) -> F64 { F64(@square.size) / 2.0 - @inset - tag_width / 2.0 }

fn Outline.corner(self, way: F64) -> Point {
  middle = middle_of(@square)
  Point { x: middle.x + way * @reach(), y: middle.y + way * @reach() }
}

// The corner itself, or else the nearest place along one of its two sides that hides no number.
fn Outline.spot_on_line(self, way: F64, tags: [Tag], waiting: [Tag]) -> Point? {
  claim if result is some(spot) { is_clear(spot, tags) }

  corner = @corner(way)
  var slid = 0.0
  while slid <= 2.0 * @reach() {
    across = Point { ..corner, x: corner.x - way * slid }
    down = Point { ..corner, y: corner.y - way * slid }
    for spot in [across, down] {
      if is_clear(spot, tags) and is_clear(spot, waiting) { return spot }
    }

    slid += search_step
  }

  none
}

// The nearest place to the square's own corner, anywhere in the square, that hides no number.
fn Tag.spot_in_square(self, tags: [Tag]) -> Point? {
  claim if result is some(spot) { is_clear(spot, tags) }

  outermost = Outline { square: @square, tint: @tint, inset: least_inset }
  (corner, width) = (outermost.corner(@way), 2.0 * outermost.reach())
  var slid = 0.0
  while slid <= 2.0 * width {
    var down = max(slid - width, 0.0)
    while down <= min(slid, width) {
      spot = Point { x: corner.x - @way * (slid - down), y: corner.y - @way * down }
      if is_clear(spot, tags) { return spot }
      down += search_step
    }

    slid += search_step
  }

  none
}

fn is_clear(spot: Point, tags: [Tag]) -> Bool { tags.all(tag => are_apart(spot, tag.middle)) }

fn are_apart(a: Point, b: Point) -> Bool { (a.x - b.x).hypot(a.y - b.y) >= tag_width }
