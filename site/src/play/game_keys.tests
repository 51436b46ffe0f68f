import test_tabs { css, wait }
import ../helpers {
  aim_at, calm, chosen, forecast, let_water_rest, lost, open_pond, press_all, status, stroke_at,
  two_waiting, won,
}

with test_tabs

test "the duckling can be solved, and left, by the keys alone" {
  tab = open_pond("/?pond=7")
  press_all(tab, "s right right right up")
  expect tab.texts(css("#aim")) == ["4 by 4, counterclockwise, from column 4 and row 2"]
  tab.press("enter")
  press_all(tab, "s up up left left")
  expect tab.texts(css("#aim")) == ["3 by 3, clockwise, from column 3 and row 1"]
  tab.press("space")
  let_water_rest(tab)
  expect status(tab) == won
  tab.press("enter")
  expect tab.texts(css("main h2")) == ["Butterfly"]
}

test "Enter makes one stroke, though it's pressed twice after aiming or held under the mouse" {
  tab = open_pond("/?pond=3")
  tab.press("left")
  tab.press("enter")
  tab.press("enter")
  expect tab.is_visible("3 by 3 paddle, 1 left")
  tab.press("z")
  tab.hover(css("#pond"))
  tab.key_down("enter")
  tab.key_repeat("enter")
  tab.key_up("enter")
  expect tab.is_visible("3 by 3 paddle, 1 left")
}

test "the letters change paddle, hint, drift, undo and restart" {
  tab = open_pond("/?pond=7")
  tab.press("p")
  expect tab.attribute("3 by 3 paddle, 1 left", "aria-pressed") == "true"
  press_all(tab, "h enter d")
  let_water_rest(tab)
  expect status(tab) == "4 eddies will turn on your next move."
  tab.press("z")
  let_water_rest(tab)
  expect status(tab) == two_waiting
  tab.press("r")
  let_water_rest(tab)
  expect status(tab) == calm(15)
}

test "the help shows the rules, and keys that are pressed in it don't reach the game" {
  tab = open_pond()
  tab.click("How to play")
  expect tab.count(css(".generation")) == 3 and tab.count(css(".generation .whirlpool")) == 7
  tab.press("s")
  tab.press("escape")
  expect tab.count(css("dialog")) == 0 and tab.attribute("Clockwise", "aria-pressed") == "true"
}

test "P goes round the paddles that are left" {
  tab = open_pond("/?pond=15")
  for label in ["3 by 3 paddle, 2 left", "4 by 4 paddle, 1 left", "5 by 5 paddle, 1 left"] {
    tab.press("p")
    expect chosen(tab, "Paddle") == label
  }

  stroke_at(tab, 5, 0, 0, side: 8)
  expect chosen(tab, "Paddle") == "3 by 3 paddle, 2 left"
  for label in ["4 by 4 paddle, 1 left", "3 by 3 paddle, 2 left"] {
    tab.press("p")
    expect chosen(tab, "Paddle") == label
  }
}

test "once a game is over, the keys for a hint, a drift and a paddle do nothing" {
  tab = open_pond()
  stroke_at(tab, 3, 0, 0)
  press_all(tab, "h d p left enter")
  expect status(tab) == lost(8)
  tab.press("z")
  expect tab.is_disabled("Undo")
}

test "Escape and Lift each show the forecast of a drift, and keep the game and the hint" {
  tab = open_pond("/?pond=9")
  stroke_at(tab, 3, 4, 4)
  for is_by_key in [true, false] {
    tab.click("Hint")
    expect forecast(tab) == "With this stroke 7 out of place"
    expect tab.texts(css(".standing button")) == ["Lift", "Stroke"]
    if is_by_key { tab.press("escape") } else { tab.tap("Lift") }
    expect forecast(tab) == "Forecast 11 out of place" and tab.count(css(".standing button")) == 0
    tab.press("enter")
    expect forecast(tab) == "Forecast 11 out of place"
    expect status(tab) == "Hint: turn the gold 3×3 square counterclockwise."
    expect tab.is_visible("3 by 3 paddle, 2 left")
  }
}

test "a lifted paddle keeps its size and spin, and stays up until it's aimed again" {
  tab = open_pond("/?pond=7")
  press_all(tab, "p s left escape escape")
  expect tab.attribute("3 by 3 paddle, 1 left", "aria-pressed") == "true"
  expect tab.attribute("Counterclockwise", "aria-pressed") == "true"
  press_all(tab, "s p z r space")
  expect forecast(tab) == "Forecast 15 out of place" and tab.is_disabled("Undo")
  tab.press("up")
  expect tab.is_visible("Lift") and tab.is_visible("Stroke")
}

test "Escape lifts the paddle from under a mouse, until that moves" {
  tab = open_pond("/?pond=6")
  aim_at(tab, 4, 2, 1)
  tab.press("escape")
  wait(1s)
  tab.press("enter")
  expect forecast(tab) == "Forecast 12 out of place" and tab.is_disabled("Undo")
  aim_at(tab, 4, 0, 3)
  expect forecast(tab) == "With this stroke all in place"
}

test "the help lists Escape" {
  tab = open_pond()
  tab.click("How to play")
  expect tab.has_text(css(".keys"), "Lift the paddle") and tab.has_text(css(".keys"), "Esc")
}

test "the help lists Swap and its key, and says what it does" {
  tab = open_pond()
  tab.click("How to play")
  at = tab.texts(css(".keys dt")).find("Swap") else panic("it isn't listed")
  expect tab.texts(css(".keys dd"))[at] == "X"
  expect tab.has_text(css("dialog ul"), "Swap exchanges your last two moves")
}
