import test_tabs { css, wait }
import ../helpers {
  calm, follow_hints, heart, open_pond, painted_leaves, status, stroke_at, tiles, two_waiting,
}

with test_tabs

test "a solved pond leads to the next, and is remembered after a reload" {
  tab = open_pond()
  stroke_at(tab, 3, 4, 4)
  tab.click("Next pond")
  expect tab.texts(css("main h2")) == ["Daisy"] and tab.address() == "/?pond=2"
  expect status(tab) == calm(7)
  tab.visit("/")
  expect tab.texts(css("main h2")) == ["Daisy"]
  tab.click("Ponds")
  expect tab.is_visible("1 of 15 solved. Play them in any order.")
  expect tab.is_visible("1. Heart, solved") and tab.is_visible("2. Daisy")
  expect tiles(tab, ".ponds .solved", 7) == heart
  expect tiles(tab, ".ponds [aria-current]", 7) == tiles(tab, "#forecast", 7)
}

test "a pond that's missed isn't counted as solved" {
  tab = open_pond()
  stroke_at(tab, 3, 0, 0)
  tab.click("Ponds")
  expect tab.is_visible("0 of 15 solved. Play them in any order.")
}

test "any pond can be chosen, even in the middle of a turn, and Back returns" {
  tab = open_pond()
  tab.click(css("#pond"))
  tab.click("Ponds")
  expect tab.count(css(".ponds a")) == 15
  tab.click("11. Rainbow")
  wait(400ms)
  expect tab.count(css("dialog")) == 0 and tab.is_visible("Pond 11 of 15")
  expect painted_leaves(tab, 8)
    == "..GORRR. .R.VGR.. ROVR.OOR OG.GGGVO GVVOV.OG V......V WW....WW WWW..WWW"
  expect tab.attribute("5 by 5 paddle, 1 left", "aria-pressed") == "true"
  tab.back()
  expect tab.texts(css("main h2")) == ["Heart"] and tab.is_enabled("Try again")
}

test "choosing the pond that's open keeps the game" {
  tab = open_pond("/?pond=3")
  stroke_at(tab, 3, 1, 3)
  tab.click("Ponds")
  tab.click("3. Toadstool")
  expect status(tab) == two_waiting
}

test "an address that names no pond opens the first" {
  tab = open_pond(each("/?pond=0", "/?pond=16", "/?pond=duck"))
  expect tab.address() == "/?pond=1"
}

test "a wild pond's link opens the same pond for a friend" {
  tab = open_pond()
  tab.click("Ponds")
  tab.click("Breeze 2 strokes")
  wait(400ms)
  tab.set_allowed(:clipboard_read, true)
  tab.click("Copy link")
  expect tab.is_visible("The link to this pond is copied.")
  expect tab.address().starts_with("/?pond=breeze-")
  expect (tab.copied() else "").starts_with("http")
    and (tab.copied() else "").ends_with(tab.address())
  friend = open_pond(tab.address())
  expect tiles(friend, "#target", 7) == tiles(tab, "#target", 7)
  expect tiles(friend, "#forecast", 7) == tiles(tab, "#forecast", 7)
}

test "solving every pond leads to wild water" {
  set_time_limit(180s)
  tab = open_pond()
  tab.set_reduced_motion(true)
  for number in 1..=15 {
    expect tab.is_visible("Pond {number} of 15")
    follow_hints(tab)
    if number == 15 {
      expect status(tab).ends_with("every picture is whole. Wild water lies ahead.")
    }

    tab.click("Next pond")
  }

  expect tab.texts(css("main h2")) == ["Gust"]
}

test "two tabs add to the same progress" {
  (first, second) = (open_pond(), open_pond("/?pond=6"))
  stroke_at(first, 3, 4, 4)
  stroke_at(second, 4, 0, 3)
  first.click("Ponds")
  expect first.is_visible("2 of 15 solved. Play them in any order.")
}
