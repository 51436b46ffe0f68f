import test_tabs { css, wait }
import ../helpers { calm, heart, open_pond, painted_leaves, status, stroke_at, tiles, two_waiting }

with test_tabs

test "a solved pond leads to the next, and is remembered after a reload" {
  tab = open_pond()
  stroke_at(tab, 3, 4, 4)
  tab.click("Next pond")
  expect tab.texts(css("main h2")) == ["Daisy"] and tab.address() == "/?pond=2"
  expect status(tab) == calm(7)
  tab.visit("/")
  expect tab.texts(css("main h2")) == ["Daisy"]
  tab.click("Ponds")
  expect tab.is_visible("1 of 15 solved. Play them in any order.")
  expect tab.is_visible("1. Heart, solved") and tab.is_visible("2. Daisy")
  expect tiles(tab, ".ponds .solved", 7) == heart
  expect tiles(tab, ".ponds [aria-current]", 7) == tiles(tab, "#forecast", 7)
}

test "any pond can be chosen, even in the middle of a turn, and Back returns" {
  tab = open_pond()
  tab.click(css("#pond"))
  tab.click("Ponds")
  expect tab.count(css(".ponds a")) == 15
  tab.click("11. Rainbow")
  wait(400ms)
  expect tab.count(css("dialog")) == 0 and tab.is_visible("Pond 11 of 15")
  expect painted_leaves(tab, 8)
    == "..GORRR. .R.VGR.. ROVR.OOR OG.GGGVO GVVOV.OG V......V WW....WW WWW..WWW"
  expect tab.attribute("5 by 5 paddle, 1 left", "aria-pressed") == "true"
  tab.back()
  expect tab.texts(css("main h2")) == ["Heart"] and tab.is_enabled("Try again")
}

test "choosing the pond that's open keeps the game" {
  tab = open_pond("/?pond=3")
  stroke_at(tab, 3, 1, 3)
  tab.click("Ponds")
  tab.click("3. Toadstool")
  expect status(tab) == two_waiting
}
