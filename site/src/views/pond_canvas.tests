import test_tabs { css }
import ../helpers { aim_at, let_water_rest, open_pond, pixels, status, won }

with test_tabs

test "a right click flips the spin, and makes no stroke" {
  tab = open_pond()
  tab.right_click(css("#pond"))
  expect tab.attribute("Counterclockwise", "aria-pressed") == "true"
  expect tab.is_disabled("Undo")
}

test "a double click makes one stroke" {
  tab = open_pond("/?pond=3")
  tab.double_click(css("#pond"))
  let_water_rest(tab)
  expect tab.is_visible("3 by 3 paddle, 1 left")
}

test "a click with Control held, which is a right click on a Mac, makes no stroke" {
  tab = open_pond()
  tab.key_down("control")
  tab.click(css("#pond"))
  tab.key_up("control")
  expect tab.is_disabled("Undo")
}

test "a press that's dragged off the pond makes no stroke" {
  tab = open_pond()
  aim_at(tab, 3, 4, 4)
  tab.pointer_down()
  tab.point_at(css("#pond"), 900.0, 20.0)
  tab.pointer_up()
  expect tab.is_disabled("Undo")
}

test "a finger only aims, even if it's interrupted, and the Stroke button makes the stroke" {
  tab = open_pond()
  tab.tap(css("#pond"))
  tab.finger_down(css("#pond"), 100.0, 100.0)
  tab.cancel_touch()
  expect tab.is_disabled("Undo")
  corner = pixels(tab.bounding_box(css("#pond")).width, 7, 6.9)
  tab.finger_down(css("#pond"), 100.0, 100.0)
  tab.finger_move(css("#pond"), corner, corner)
  tab.finger_up()
  expect tab.is_disabled("Undo")
  tab.tap("Stroke")
  let_water_rest(tab)
  expect status(tab) == won
}
