// What the maker is holding in the workshop, and what using it does to the draft.
import ../levels/draft { paddle_sizes }
import ../rules/picture { Color }
import ../rules/whirlpool { Cell, Spin, Whirlpool }
import ./bench
import ./hand { Hand }
import ./layout { Point, cells_along }
import ./paddle { Paddle }

pub type Tool = brush(Color) | paddle

pub var tool = Tool.brush(:red)
pub var hand = Hand { paddle: Paddle { size: 3 } }

live side = bench.draft.side()

// The cell that the brush is over.
pub live brushed: Cell? = if @tool is :brush(_) { @hand.aimed_cell(@side) } else { none }

// The stroke that the maker is about to add.
pub live aimed: Whirlpool? = if @tool == :paddle and bench.draft.strokes_left() > 0 {
  @hand.aimed_stroke(@side)
} else {
  none
}

pub fn choose_color(color: Color) { @tool = :brush(color) }

pub fn choose_next_color() {
  next = if @tool is :brush(color) { (Int(color) + 1) % Color.all.size } else { 0 }
  choose_color(Color.all[next])
}

pub fn choose_size(size: Int) {
  @tool = :paddle
  @hand.paddle.size = size
}

// The first press only takes up the paddle.
pub fn choose_next_size() {
  if @tool == :paddle { @hand.paddle.choose_next_size(paddle_sizes) } else { @tool = :paddle }
}

pub fn choose_spin(spin: Spin) { @hand.paddle.spin = spin }

pub fn flip_spin() { @hand.paddle.flip_spin() }

pub fn stroke() {
  bench.add(:stroke(@aimed else return))
  @hand.end_stroke()
}

pub fn lift() { @hand.lift() }

pub fn leave() { @hand.leave() }

pub fn nudge(across: F64, down: F64) {
  match @tool {
    :brush(_) => @hand.nudge_cell(across, down, @side)
    :paddle => @hand.nudge_stroke(across, down, @side)
  }
}

// Paints the cell or adds the stroke that's aimed at.
pub fn confirm() {
  if @brushed is none { return stroke() }
  bench.begin_drag()
  paint_from(@hand.point)
}

pub fn press(event: PointerEvent) {
  @hand.press(event, @side)
  bench.begin_drag()
  paint_from(@hand.point)
}

pub fn follow(event: PointerEvent) { @hand.follow(event, @side) }

pub fn drag(event: PointerEvent) {
  from = copy @hand.point
  @hand.press(event, @side)
  paint_from(from)
}

// A finger leaves no brush behind.
pub fn release() {
  if @tool is :brush(_) { @hand.end_stroke() }
}

fn paint_from(from: Point) {
  if @tool is :brush(color) { bench.paint(cells_along(from, @hand.point, @side), color) }
}
