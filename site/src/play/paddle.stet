// The paddle in the player's hand: its size, its spin and where it's held.
import ../rules/whirlpool { Spin, Whirlpool }
import ./layout { Point, middle_of, stroke_near }

pub type Grip =
  // It's off the water.
  | lifted
  // It follows a mouse, whose click makes the stroke.
  | hovering
  // It stays where a finger or the keys have put it, until the stroke is confirmed.
  | placed

pub data Paddle {
  size: Int,
  spin: Spin = :clockwise,
  point: Point = Point { x: 3.5, y: 3.5 },
  grip: Grip = :lifted,
}

pub fn Paddle.stroke(self, side: Int) -> Whirlpool { stroke_near(@point, @size, @spin, side) }

// Starts from the square's own middle, so that a press into the bank isn't owed back later.
pub fn Paddle.nudge(edit self, across: F64, down: F64, side: Int) {
  middle = middle_of(@stroke(side))
  @point = Point { x: middle.x + across, y: middle.y + down }
  @grip = :placed
}
