import test_tabs { BrowserTab, css }
import ../helpers { aim_at, chosen, draft_picture, open_workshop, pixels, topped }

with test_tabs

fn touch(tab: BrowserTab, cells: F64) -> F64 {
  pixels(tab.bounding_box(css("#pond")).width, 7, cells)
}

test "a finger paints, and a second one doesn't" {
  tab = open_workshop(width: 320, height: 568)
  tab.tap("Paint gold")
  tab.finger_down(css("#pond"), touch(tab, 0.5), touch(tab, 0.5))
  tab.finger_down(css("#pond"), touch(tab, 5.5), touch(tab, 5.5), finger: 2)
  tab.finger_move(css("#pond"), touch(tab, 5.5), touch(tab, 4.5), finger: 2)
  tab.finger_move(css("#pond"), touch(tab, 2.5), touch(tab, 0.5))
  tab.cancel_touch()
  tab.finger_down(css("#pond"), touch(tab, 0.5), touch(tab, 1.5))
  tab.finger_up()
  expect draft_picture(tab) == topped("GGG G")
}

test "a finger only aims a stroke, which its button adds once" {
  tab = open_workshop(width: 320, height: 568)
  for target in ["5 by 5 paddle", css("#pond")] { tab.tap(target) }
  expect tab.count(css("#moves li")) == 0
  tab.tap("Add stroke")
  expect tab.texts(css("#moves li")) == ["1 5×5 clockwise col 2, row 2"]
  expect tab.is_disabled("Add stroke") and tab.texts(css("#start small")) == ["0 out of place"]
}

test "a right click switches the spin, and a double click adds one stroke" {
  tab = open_workshop()
  tab.click("3 by 3 paddle")
  tab.right_click(css("#pond"))
  tab.double_click(css("#pond"))
  expect tab.texts(css("#moves li")) == ["1 3×3 counterclockwise col 3, row 3"]
}

fn click_with_control(tab: BrowserTab) {
  tab.key_down("control")
  tab.click(css("#pond"))
  tab.key_up("control")
}

test "with the brush in hand, a right click or a click with Control held does nothing" {
  tab = open_workshop()
  tab.right_click(css("#pond"))
  expect chosen(tab, "Spin") == "Clockwise"
  click_with_control(tab)
  expect draft_picture(tab) == topped("") and tab.is_disabled("Undo")
}

test "a click with Control held or a press that's dragged off adds no stroke, and a held Enter one" {
  tab = open_workshop()
  tab.click("3 by 3 paddle")
  click_with_control(tab)
  aim_at(tab, 3, 4, 4)
  tab.pointer_down()
  tab.point_at(css("#pond"), 900.0, 20.0)
  tab.pointer_up()
  expect tab.count(css("#moves li")) == 0
  aim_at(tab, 3, 0, 0)
  tab.key_down("enter")
  tab.key_repeat("enter")
  tab.key_up("enter")
  expect tab.texts(css("#moves li")) == ["1 3×3 clockwise col 1, row 1"]
}
