import test_tabs { css, wait }
import ./helpers {
  aim_at, calm, heart, jumbled_heart, let_water_rest, lost, open_pond, painted_leaves, pixels,
  status, stroke_at, tiles, won,
}

with test_tabs

test "the first screen shows a jumbled heart, and the picture that's wanted" {
  tab = open_pond()
  expect tab.texts(css("h2")) == ["Heart"]
  expect tiles(tab, "#target", 7) == heart
  expect painted_leaves(tab, 7) == jumbled_heart
  expect status(tab) == calm(4)
}

test "one clockwise click mends the heart" {
  tab = open_pond()
  stroke_at(tab, 3, 4, 4)
  expect status(tab) == won
  expect painted_leaves(tab, 7) == heart
}

test "a stroke in the wrong place misses, and Try again puts every leaf back" {
  tab = open_pond()
  stroke_at(tab, 3, 0, 0)
  expect painted_leaves(tab, 7) == "RW..RR. RRRRRRR RWRRRRR RRRRRRR .RRR... ..RRRR. ...RR.."
  expect status(tab) == lost(8)
  expect tab.is_disabled("3 by 3 paddle, 0 left")
  tab.click("Try again")
  let_water_rest(tab)
  expect painted_leaves(tab, 7) == jumbled_heart
  expect tab.is_enabled("3 by 3 paddle, 1 left") and tab.is_disabled("Undo")
}

test "a right click flips the spin, and makes no stroke" {
  tab = open_pond()
  tab.right_click(css("#pond"))
  expect tab.attribute("Counterclockwise", "aria-pressed") == "true"
  expect tab.is_disabled("Undo")
}

test "a press that's dragged off the pond makes no stroke" {
  tab = open_pond()
  aim_at(tab, 3, 4, 4)
  tab.pointer_down()
  tab.point_at(css("#pond"), 900.0, 20.0)
  tab.pointer_up()
  expect tab.is_disabled("Undo")
}

test "a finger only aims, even if it's interrupted, and the Stroke button makes the stroke" {
  tab = open_pond()
  tab.tap(css("#pond"))
  tab.finger_down(css("#pond"), 100.0, 100.0)
  tab.cancel_touch()
  expect tab.is_disabled("Undo")
  corner = pixels(tab.bounding_box(css("#pond")).width, 7, 6.9)
  tab.finger_down(css("#pond"), 100.0, 100.0)
  tab.finger_move(css("#pond"), corner, corner)
  tab.finger_up()
  expect tab.is_disabled("Undo")
  tab.tap("Stroke")
  let_water_rest(tab)
  expect status(tab) == won
}

test "the verdict waits for the leaves, and an undo in the middle of a turn runs it back" {
  tab = open_pond()
  aim_at(tab, 3, 4, 4)
  tab.pointer_down()
  tab.pointer_up()
  wait(400ms)
  expect status(tab) == "The water is turning…"
  tab.click("Undo")
  let_water_rest(tab)
  expect painted_leaves(tab, 7) == jumbled_heart
  expect status(tab) == calm(4)
}

test "the sound stays off after a reload, and the game plays without it" {
  tab = open_pond()
  tab.click("Turn sound off")
  tab.reload()
  stroke_at(tab, 3, 4, 4)
  expect status(tab) == won and tab.is_visible("Turn sound on")
}

test "a double click makes one stroke" {
  tab = open_pond("/?pond=3")
  tab.double_click(css("#pond"))
  let_water_rest(tab)
  expect tab.is_visible("3 by 3 paddle, 1 left")
}

test "a click with Control held, which is a right click on a Mac, makes no stroke" {
  tab = open_pond()
  tab.key_down("control")
  tab.click(css("#pond"))
  tab.key_up("control")
  expect tab.is_disabled("Undo")
}

test "saved progress that's damaged, or storage that's full, doesn't stop the game" {
  tab = open_pond()
  tab.store(:local, "eddies-progress", "\{\"solved\": 7")
  tab.reload()
  tab.set_storage_full(true)
  stroke_at(tab, 3, 4, 4)
  expect status(tab) == won
  tab.click("Next pond")
  expect tab.texts(css("main h2")) == ["Daisy"]
}

test "random clicks and keys never break the page" {
  set_time_limit(120s)
  open_pond("/?pond=10").run_random_steps(60)
}

test "a paddle that's used up gives way to the next, and Undo hands it back" {
  tab = open_pond("/?pond=7")
  stroke_at(tab, 4, 0, 0)
  expect tab.attribute("3 by 3 paddle, 1 left", "aria-pressed") == "true"
  tab.click("Undo")
  expect tab.attribute("4 by 4 paddle, 1 left", "aria-pressed") == "true"
}
