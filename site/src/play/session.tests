import test_tabs { wait }
import ../helpers {
  aim_at, calm, jumbled_heart, let_water_rest, lost, open_pond, painted_leaves, status,
  status_after, stroke_at,
}

with test_tabs

test "a stroke in the wrong place misses, and Try again puts every leaf back" {
  tab = open_pond()
  stroke_at(tab, 3, 0, 0)
  expect painted_leaves(tab, 7) == "RW..RR. RRRRRRR RWRRRRR RRRRRRR .RRR... ..RRRR. ...RR.."
  expect status(tab) == lost(8)
  expect tab.is_disabled("3 by 3 paddle, 0 left")
  tab.click("Try again")
  let_water_rest(tab)
  expect painted_leaves(tab, 7) == jumbled_heart
  expect tab.is_enabled("3 by 3 paddle, 1 left") and tab.is_disabled("Undo")
}

test "the verdict waits for the leaves, and an undo in the middle of a turn runs it back" {
  tab = open_pond()
  aim_at(tab, 3, 4, 4)
  tab.pointer_down()
  tab.pointer_up()
  wait(400ms)
  expect status(tab) == "The water is turning…"
  tab.click("Undo")
  let_water_rest(tab)
  expect painted_leaves(tab, 7) == jumbled_heart
  expect status(tab) == calm(4)
}

test "a paddle that's used up gives way to the next, and Undo hands it back" {
  tab = open_pond("/?pond=7")
  stroke_at(tab, 4, 0, 0)
  expect tab.attribute("3 by 3 paddle, 1 left", "aria-pressed") == "true"
  tab.click("Undo")
  expect tab.attribute("4 by 4 paddle, 1 left", "aria-pressed") == "true"
}

test "a hint goes when the game is restarted, and when another pond is opened" {
  tab = open_pond("/?pond=4")
  stroke_at(tab, 3, 4, 4)
  tab.click("Hint")
  expect status_after(tab, "Restart") == calm(12)
  tab.click("Hint")
  tab.click("Ponds")
  tab.click("1. Heart")
  expect status(tab) == calm(4)
}
