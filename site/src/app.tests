import test_tabs { css }
import ./helpers {
  calm, forecast, heart, jumbled_heart, let_water_rest, open_pond, paint_cell, painted_leaves,
  press_all, status, stroke_at, tiles, won,
}

with test_tabs

test "the first screen shows a jumbled heart, and the picture that's wanted" {
  tab = open_pond()
  expect tab.texts(css("h2")) == ["Heart"]
  expect tiles(tab, "#target", 7) == heart
  expect painted_leaves(tab, 7) == jumbled_heart
  expect status(tab) == calm(4)
}

test "one clockwise click mends the heart" {
  tab = open_pond()
  stroke_at(tab, 3, 4, 4)
  expect status(tab) == won
  expect painted_leaves(tab, 7) == heart
}

test "the README's keys win the first pond" {
  tab = open_pond()
  press_all(tab, "right right down down")
  expect forecast(tab) == "With this stroke all in place"
  tab.press("enter")
  let_water_rest(tab)
  expect status(tab) == won
  tab.click("Next pond")
  expect tab.texts(css("main h2")) == ["Daisy"]
}

test "the README's steps make a pond, and its link opens it for a friend" {
  tab = open_pond()
  tab.set_allowed(:clipboard_read, true)
  for control in ["Ponds", "Make a pond"] { tab.click(control) }
  paint_cell(tab, 0, 0)
  tab.click("3 by 3 paddle")
  stroke_at(tab, 3, 0, 0)
  expect status(tab) == "This pond is ready to play."
  tab.type("Name", "Dot")
  for control in ["Finish", "Copy link"] { tab.click(control) }
  expect status(tab) == calm(2) and (tab.copied() else "").ends_with(tab.address())
  friend = open_pond(tab.address(), browser: "friend")
  stroke_at(friend, 3, 0, 0)
  expect friend.texts(css("main h2")) == ["Dot"] and status(friend) == won
}

test "the sound stays off after a reload, and the game plays without it" {
  tab = open_pond()
  tab.click("Turn sound off")
  tab.reload()
  stroke_at(tab, 3, 4, 4)
  expect status(tab) == won and tab.is_visible("Turn sound on")
}

test "random clicks and keys never break the page" {
  set_time_limit(120s)
  open_pond("/?pond=10").run_random_steps(60)
}
