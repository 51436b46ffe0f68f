// The paddle in the player's hand: its size, its spin and where it's held.
import ../rules/whirlpool { Spin, Whirlpool }
import ./layout { Point, middle_of, point_at, stroke_near }

pub type Grip =
  // It's off the water.
  | lifted
  // It follows a mouse, whose click makes the stroke.
  | hovering
  // It stays where a finger or the keys have put it, until the stroke is confirmed.
  | placed

pub data Paddle {
  size: Int,
  spin: Spin = :clockwise,
  point: Point = Point { x: 3.5, y: 3.5 },
  grip: Grip = :lifted,
}

pub fn Paddle.stroke(self, side: Int) -> Whirlpool { stroke_near(@point, @size, @spin, side) }

pub fn Paddle.lift(edit self) {
  claim @grip == :lifted and @size == old @size and @spin == old @spin

  @grip = :lifted
}

// A finger or a pen only aims, and the Stroke button makes its stroke.
pub fn only_aims(event: PointerEvent) -> Bool { event.touch or event.pen }

// The second half of a double click isn't a stroke, and nor is a press that's dragged away.
// On a Mac, a click with Control held is a right click.
pub fn is_plain_click(event: PointerEvent) -> Bool {
  is_on_pond = 0.0 <= event.x <= event.width and 0.0 <= event.y <= event.height
  is_on_pond and event.click_count <= 1 and not event.ctrl
}

// Takes the paddle to where the pond's canvas is pressed.
pub fn Paddle.press(edit self, event: PointerEvent, side: Int) {
  @point = point_at(event.x, event.y, event.width, side)
  @grip = if only_aims(event) { :placed } else { :hovering }
}

// Keeps the paddle with a pointer that moves over the canvas. A pen that's in the air doesn't
// count, since it has to cross the pond to get to the Stroke button.
pub fn Paddle.follow(edit self, event: PointerEvent, side: Int) {
  is_pen_in_air = event.pen and event.pressure == 0.0
  if not is_pen_in_air { @press(event, side) }
}

// Starts from the square's own middle, so that a press into the bank isn't owed back later.
pub fn Paddle.nudge(edit self, across: F64, down: F64, side: Int) {
  middle = middle_of(@stroke(side))
  @point = Point { x: middle.x + across, y: middle.y + down }
  @grip = :placed
}
