// What the maker is holding in the workshop, and where.
import ../rules/picture { Color }
import ../rules/whirlpool { Cell }
import ./bench
import ./layout { Point, cell_at, cells_along }
import ./paddle { Paddle }

pub type Tool = brush(Color)

pub var tool = Tool.brush(:red)

// Its point and its grip are the brush's too.
pub var paddle = Paddle { size: 3 }

live side = bench.draft.side()

// The cell that the brush is over.
pub live brushed: Cell? = if @tool is :brush(_) and @paddle.grip != :lifted {
  cell_at(@paddle.point, @side)
} else {
  none
}

pub fn choose_color(color: Color) { @tool = :brush(color) }

pub fn lift() { @paddle.lift() }

pub fn press(event: PointerEvent) {
  @paddle.press(event, @side)
  bench.begin_drag()
  paint_from(@paddle.point)
}

pub fn hover(event: PointerEvent) { @paddle.follow(event, @side) }

pub fn drag(event: PointerEvent) {
  from = copy @paddle.point
  @paddle.press(event, @side)
  paint_from(from)
}

// A finger leaves no brush behind.
pub fn release() {
  if @tool is :brush(_) and @paddle.grip == :placed { lift() }
}

fn paint_from(from: Point) {
  if @tool is :brush(color) { bench.paint(cells_along(from, @paddle.point, @side), color) }
}
