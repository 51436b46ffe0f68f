import test_tabs { TestColor, wait }
import ../helpers {
  aim_at, calm, has_line_at, let_water_rest, open_pond, status, status_after, stroke_at,
  two_waiting, won,
}

with test_tabs

test "the hints lead through the tulip, with its drift" {
  tab = open_pond("/?pond=5")
  tab.click("Hint")
  expect status(tab) == "Hint: turn the gold 3×3 square clockwise."
  expect status_after(tab, "Stroke") == two_waiting
  tab.click("Hint")
  expect status(tab) == "Hint: drift, and let these eddies turn first."
  tab.click("Drift")
  tab.click("Hint")
  expect status_after(tab, "Stroke") == won and tab.is_disabled("Hint")
}

test "a hint picks the paddle and the spin, and its square stays gold as the mouse moves" {
  tab = open_pond("/?pond=10")
  tab.click("Counterclockwise")
  tab.click("Hint")
  expect tab.attribute("3 by 3 paddle, 2 left", "aria-pressed") == "true"
  expect tab.attribute("Clockwise", "aria-pressed") == "true"
  aim_at(tab, 3, 4, 4)
  wait(400ms)
  expect has_line_at(tab, 1.5, 1.93, TestColor { r: 255, g: 197, b: 61 })
}

test "after a bad stroke the hint says to undo, and goes once that's done" {
  tab = open_pond("/?pond=4")
  stroke_at(tab, 3, 4, 4)
  tab.click("Hint")
  expect status(tab) == "Hint: undo your last move. No way to win from here was found."
  expect status_after(tab, "Undo") == calm(12)
}

test "late in a game, drifting is free for as long as an eddy is left" {
  tab = open_pond("/?pond=15")
  tab.set_reduced_motion(true)
  for size in [3, 4, 5] {
    tab.click("{size} by {size} paddle, {if size == 3 { 2 } else { 1 }} left")
    stroke_at(tab, size, 0, 0, side: 8)
  }

  // The 5 has shed two 4s, and the 4's two 3s have shed four 2s.
  for waiting in [6, 4, 8] {
    expect status(tab) == "{waiting} eddies will turn on your next move."
    tab.click("Drift")
    let_water_rest(tab)
  }

  expect tab.is_disabled("Drift") and tab.is_enabled("3 by 3 paddle, 1 left")
}
