// The hand that aims at the pond, on either screen: where it is, how it's held, and its paddle.
import ../rules/whirlpool { Cell, Whirlpool }
import ./layout { Point, cell_at, middle_of, next_cell_middle, point_at, stroke_near }
import ./paddle { Paddle }

pub type Grip =
  // It's off the water.
  | lifted
  // It follows a mouse, whose click makes the stroke.
  | hovering
  // It stays where a finger or the keys have put it, until the stroke is confirmed.
  | placed

pub data Hand { paddle: Paddle, point: Point = Point { x: 3.5, y: 3.5 }, grip: Grip = :lifted }

fn Hand.nearest_stroke(self, side: Int) -> Whirlpool {
  stroke_near(@point, @paddle.size, @paddle.spin, side)
}

pub fn Hand.aimed_stroke(self, side: Int) -> Whirlpool? {
  if @grip == :lifted { none } else { @nearest_stroke(side) }
}

pub fn Hand.aimed_cell(self, side: Int) -> Cell? {
  if @grip == :lifted { none } else { cell_at(@point, side) }
}

pub fn Hand.lift(edit self) {
  claim @grip == :lifted and @paddle.size == old @paddle.size and @paddle.spin == old @paddle.spin

  @grip = :lifted
}

// A mouse takes the hand with it when it leaves the pond, but a finger doesn't.
pub fn Hand.leave(edit self) {
  if @grip == :hovering { @lift() }
}

// A second tap or key press mustn't make another stroke on the same square.
pub fn Hand.end_stroke(edit self) {
  if @grip == :placed { @lift() }
}

// A finger or a pen only aims, and the Stroke button makes its stroke.
pub fn only_aims(event: PointerEvent) -> Bool { event.touch or event.pen }

// Takes the hand to where the pond's canvas is pressed.
pub fn Hand.press(edit self, event: PointerEvent, side: Int) {
  @point = point_at(event.x, event.y, event.width, side)
  @grip = if only_aims(event) { :placed } else { :hovering }
}

// Keeps the hand with a pointer that moves over the canvas. A pen that's in the air doesn't count,
// since it has to cross the pond to get to the Stroke button.
pub fn Hand.follow(edit self, event: PointerEvent, side: Int) {
  is_pen_in_air = event.pen and event.pressure == 0.0
  if not is_pen_in_air { @press(event, side) }
}

// Starts from the square's own middle, so that a press into the bank isn't owed back later.
pub fn Hand.nudge_stroke(edit self, across: F64, down: F64, side: Int) {
  middle = middle_of(@nearest_stroke(side))
  @point = Point { x: middle.x + across, y: middle.y + down }
  @grip = :placed
}

pub fn Hand.nudge_cell(edit self, across: F64, down: F64, side: Int) {
  @point = next_cell_middle(@point, across, down, side)
  @grip = :placed
}
