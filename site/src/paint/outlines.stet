// Keeps overlapping squares apart. Each gets a color and a line of its own.
import ../rules/whirlpool { Whirlpool }

// These are in cells.
const first_inset = 0.07
const widest_lane = 0.11
const all_lanes = 0.3

// Gold is left for the hint, and white for the paddle.
const tints: List<Text> = [
  "#b8f1f5", "#ff9ed2", "#c8f56e", "#7db9ff", "#ffc9a0", "#5fe8c0", "#dcc2ff",
]

// `inset` is how far inside the square its line is drawn.
pub data Outline { square: Whirlpool, tint: Text, inset: F64 }

pub fn outlines_of(squares: [Whirlpool]) -> List<Outline> {
  var lanes = List<Int>()
  for square in squares {
    var used = Set<Int>(), lane = 0
    for earlier, its_lane in lanes {
      if share_an_edge(squares[earlier], square) { used.add(its_lane) }
    }

    while used.has(lane) { lane += 1 }
    lanes.push(lane)
  }

  // In a crowd the lanes narrow, so that a small square doesn't shrink out of its cells.
  lane_width = min(widest_lane, all_lanes / F64(max(lanes.max() else 0, 1)))
  List.filled_by(squares.size, at => Outline {
    square: squares[at],
    tint: tints[at % tints.size],
    inset: first_inset + lane_width * F64(lanes[at]),
  })
}

// Squares that only touch are drawn on either side of the line between them.
fn share_an_edge(a: Whirlpool, b: Whirlpool) -> Bool {
  a.overlaps(b)
    and (a.left == b.left
      or a.top == b.top
      or a.left + a.size == b.left + b.size
      or a.top + a.size == b.top + b.size)
}
