// A test's browser has no pen, so these make the events that Chromium sends for one.

// A pointer over the middle of a 3×3 square, in a pond that's 7 cells across.
fn over_square(left: Int, top: Int) -> PointerEvent {
  (x, y) = (65.0 + 870.0 * (F64(left) + 1.5) / 7.0, 65.0 + 870.0 * (F64(top) + 1.5) / 7.0)
  PointerEvent { x, y, width: 1000.0, height: 1000.0 }
}

fn aimed_square(hand: Hand) -> (Int, Int) {
  stroke = hand.nearest_stroke(7)
  (stroke.left, stroke.top)
}

test "a pen's aim stays where it tapped, as it passes over the pond to the Stroke button" {
  var hand = Hand { paddle: Paddle { size: 3 } }
  hand.press(PointerEvent { ..over_square(1, 3), pen: true, pressure: 0.5 }, 7)
  hand.follow(PointerEvent { ..over_square(4, 4), pen: true, pressure: 0.0 }, 7)
  expect aimed_square(hand) == (1, 3) and hand.grip == :placed
}

type Offset = Int where 0 <= it <= 4
type Gesture = finger_tap | finger_drag | pen_tap | pen_drag | pen_in_air | mouse_move | mouse_press

test "the paddle is under the mouse, or else waits on the square that was last touched" (
  gestures: List<(Gesture, Offset, Offset)>,
) {
  var hand = Hand { paddle: Paddle { size: 3 } }, expected = (aimed_square(hand), Grip.lifted)
  for (gesture, left, top) in gestures {
    event = over_square(left, top)
    match gesture {
      // Some screens report no pressure for a finger, and a pen's may be 0 as it lands.
      :finger_tap => hand.press(PointerEvent { ..event, touch: true }, 7)
      :finger_drag => hand.follow(PointerEvent { ..event, touch: true }, 7)
      :pen_tap => hand.press(PointerEvent { ..event, pen: true }, 7)
      :pen_drag => hand.follow(PointerEvent { ..event, pen: true, pressure: 0.01 }, 7)
      :pen_in_air => hand.follow(PointerEvent { ..event, pen: true }, 7)
      :mouse_move => hand.follow(event, 7)
      :mouse_press => hand.press(PointerEvent { ..event, pressure: 0.5 }, 7)
    }

    match gesture {
      :finger_tap | :finger_drag | :pen_tap | :pen_drag => expected = ((left, top), :placed)
      :mouse_move | :mouse_press => expected = ((left, top), :hovering)
      :pen_in_air => {}
    }

    expect (aimed_square(hand), hand.grip) == expected
  }
}
