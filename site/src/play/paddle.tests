// A test's browser has no pen, so these make the events that Chromium sends for one.

// A pointer over the middle of a 3×3 square, in a pond that's 7 cells across.
fn over_square(left: Int, top: Int) -> PointerEvent {
  (x, y) = (65.0 + 870.0 * (F64(left) + 1.5) / 7.0, 65.0 + 870.0 * (F64(top) + 1.5) / 7.0)
  PointerEvent { x, y, width: 1000.0, height: 1000.0 }
}

fn aimed_square(paddle: Paddle) -> (Int, Int) { (paddle.stroke(7).left, paddle.stroke(7).top) }

test "a pen's aim stays where it tapped, as it passes over the pond to the Stroke button" {
  var paddle = Paddle { size: 3 }
  paddle.press(PointerEvent { ..over_square(1, 3), pen: true, pressure: 0.5 }, 7)
  paddle.follow(PointerEvent { ..over_square(4, 4), pen: true, pressure: 0.0 }, 7)
  expect aimed_square(paddle) == (1, 3) and paddle.grip == :placed
}
