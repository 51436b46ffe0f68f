// Where the grid lies on the pond's canvas, and which square a point on it picks.
import ../rules/whirlpool { Cell, Spin, Whirlpool, smallest_size }

// The share of the canvas's width that lies outside the grid, on each side.
const bank_share = 0.065

// Measured in cells, from the grid's top left corner.
pub data Point { x: F64, y: F64 }

// The canvas's width, in cells.
pub fn canvas_cells(side: Int) -> F64 { F64(side) / (1.0 - 2.0 * bank_share) }

// The distance from the canvas's edge to the grid, in cells.
pub fn bank_cells(side: Int) -> F64 { canvas_cells(side) * bank_share }

// The point that's `x` and `y` pixels into a canvas that's `width` pixels wide.
pub fn point_at(x: F64, y: F64, width: F64, side: Int) -> Point {
  scale = canvas_cells(side) / width
  Point { x: x * scale - bank_cells(side), y: y * scale - bank_cells(side) }
}

pub fn middle_of(whirlpool: Whirlpool) -> Point {
  half = F64(whirlpool.size) / 2.0
  Point { x: F64(whirlpool.left) + half, y: F64(whirlpool.top) + half }
}

// The stroke whose middle is as near to `point` as the bank allows.
pub fn stroke_near(point: Point, size: Int, spin: Spin, side: Int) -> Whirlpool {
  require smallest_size <= size <= side
  claim result.is_within(side) and result.size == size and result.spin == spin

  half = F64(size) / 2.0
  left = (point.x - half).round().to_int_clamped(0, side - size)
  top = (point.y - half).round().to_int_clamped(0, side - size)
  Whirlpool { left, top, size, spin }
}

// It's none on the bank.
pub fn cell_at(point: Point, side: Int) -> Cell? {
  claim if result is some(cell) { cell.is_within(side) }

  cell = Cell { column: try point.x.floor().to_int(), row: try point.y.floor().to_int() }
  if cell.is_within(side) { cell } else { none }
}

// The middle of the cell that's one step on from `point`, or as near as the bank allows.
pub fn next_cell_middle(point: Point, across: F64, down: F64, side: Int) -> Point {
  last = F64(side) - 0.5
  Point {
    x: (point.x.floor() + 0.5 + across).clamp(0.5, last),
    y: (point.y.floor() + 0.5 + down).clamp(0.5, last),
  }
}

// The cells on a straight line, since a quick drag crosses several between one event and the next.
pub fn cells_along(from: Point, to: Point, side: Int) -> List<Cell> {
  (across, down) = (to.x - from.x, to.y - from.y)
  steps = (across.hypot(down) * 4.0).ceil().to_int_clamped(1, 1000)
  points = List.filled_by(steps + 1, step => {
    share = F64(step) / F64(steps)
    Point { x: from.x + across * share, y: from.y + down * share }
  })

  Set.of(points.filter_map(point => cell_at(point, side))).keys()
}
