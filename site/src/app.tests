import test_tabs { css }
import ./helpers {
  calm, heart, jumbled_heart, open_pond, painted_leaves, status, stroke_at, tiles, won,
}

with test_tabs

test "the first screen shows a jumbled heart, and the picture that's wanted" {
  tab = open_pond()
  expect tab.texts(css("h2")) == ["Heart"]
  expect tiles(tab, "#target", 7) == heart
  expect painted_leaves(tab, 7) == jumbled_heart
  expect status(tab) == calm(4)
}

test "one clockwise click mends the heart" {
  tab = open_pond()
  stroke_at(tab, 3, 4, 4)
  expect status(tab) == won
  expect painted_leaves(tab, 7) == heart
}

test "the sound stays off after a reload, and the game plays without it" {
  tab = open_pond()
  tab.click("Turn sound off")
  tab.reload()
  stroke_at(tab, 3, 4, 4)
  expect status(tab) == won and tab.is_visible("Turn sound on")
}

test "random clicks and keys never break the page" {
  set_time_limit(120s)
  open_pond("/?pond=10").run_random_steps(60)
}
