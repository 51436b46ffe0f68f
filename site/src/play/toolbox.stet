// What the maker is holding in the workshop, and where.
import ../levels/draft { paddle_sizes }
import ../rules/picture { Color }
import ../rules/whirlpool { Cell, Spin, Whirlpool }
import ./bench
import ./layout { Point, cell_at, cells_along, next_cell_middle }
import ./paddle { Paddle }

pub type Tool = brush(Color) | paddle

pub var tool = Tool.brush(:red)

// Its point and its grip are the brush's too.
pub var paddle = Paddle { size: 3 }

live side = bench.draft.side()

// The cell that the brush is over.
pub live brushed: Cell? = if @tool is :brush(_) and @paddle.grip != :lifted {
  cell_at(@paddle.point, @side)
} else {
  none
}

// The stroke that the maker is about to add.
pub live aimed: Whirlpool? = if @tool == :paddle
    and @paddle.grip != :lifted
    and bench.draft.strokes_left() > 0 {
  some(@paddle.stroke(@side))
} else {
  none
}

pub fn choose_color(color: Color) { @tool = :brush(color) }

pub fn choose_next_color() {
  next = if @tool is :brush(color) { (Int(color) + 1) % Color.all.size } else { 0 }
  choose_color(Color.all[next])
}

pub fn choose_size(size: Int) {
  @tool = :paddle
  @paddle.size = size
}

// The first press only takes up the paddle.
pub fn choose_next_size() {
  if @tool != :paddle { return choose_size(@paddle.size) }
  choose_size(paddle_sizes.first_where(size => size > @paddle.size) else paddle_sizes[0])
}

pub fn choose_spin(spin: Spin) { @paddle.spin = spin }

pub fn flip_spin() { choose_spin(@paddle.spin.opposite()) }

pub fn stroke() {
  bench.add(:stroke(@aimed else return))

  // A second tap or key press mustn't add another stroke on the same square.
  if @paddle.grip == :placed { lift() }
}

pub fn lift() { @paddle.lift() }

pub fn nudge(across: F64, down: F64) {
  if @tool == :paddle {
    @paddle.nudge(across, down, @side)
  } else {
    @paddle.point = next_cell_middle(@paddle.point, across, down, @side)
    @paddle.grip = :placed
  }
}

// Paints the cell or adds the stroke that's aimed at.
pub fn confirm() {
  if @brushed is none { return stroke() }
  bench.begin_drag()
  paint_from(@paddle.point)
}

pub fn press(event: PointerEvent) {
  @paddle.press(event, @side)
  bench.begin_drag()
  paint_from(@paddle.point)
}

pub fn hover(event: PointerEvent) { @paddle.follow(event, @side) }

pub fn drag(event: PointerEvent) {
  from = copy @paddle.point
  @paddle.press(event, @side)
  paint_from(from)
}

// A finger leaves no brush behind.
pub fn release() {
  if @tool is :brush(_) and @paddle.grip == :placed { lift() }
}

fn paint_from(from: Point) {
  if @tool is :brush(color) { bench.paint(cells_along(from, @paddle.point, @side), color) }
}
