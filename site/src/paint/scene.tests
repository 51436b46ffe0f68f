import test_tabs { TestColor, css, wait }
import ../helpers {
  aim_at, has_line_at, let_water_rest, open_pond, painted_leaves, pixels, stroke_at,
}

with test_tabs

const white = TestColor { r: 255, g: 255, b: 255 }
const foam = TestColor { r: 184, g: 241, b: 245 }

test "the square under the mouse is outlined, until the mouse leaves" {
  tab = open_pond()
  aim_at(tab, 3, 1, 2)
  wait(400ms)
  expect has_line_at(tab, 2.0, 2.09, white) and has_line_at(tab, 3.91, 4.0, white)
  tab.hover("Ponds")
  wait(400ms)
  expect not has_line_at(tab, 2.0, 2.09, white)
}

test "a clockwise stroke's eddies are marked at its top left and bottom right, until they turn" {
  tab = open_pond("/?pond=3")
  stroke_at(tab, 3, 1, 3)
  tab.hover("Ponds")
  wait(400ms)
  expect painted_leaves(tab, 7) == "..RRRRR .RWRW.. RRRRRR. R.WRRRR .WRWW.. ..WWW.. .GWWWG."

  // Each has its number on a disk in its middle.
  expect has_line_at(tab, 2.16, 4.0, foam) and has_line_at(tab, 3.16, 5.0, foam)
  expect not has_line_at(tab, 3.16, 4.0, foam) and not has_line_at(tab, 2.16, 5.0, foam)
  tab.click("Drift")
  let_water_rest(tab)
  expect painted_leaves(tab, 7) == "..RRRRR .RWRW.. RRRRRR. RWRRRRR ..WWW.. ..WWW.. .GWWWG."
  expect not has_line_at(tab, 2.16, 4.0, foam) and tab.is_disabled("Drift")
}

test "a leaf that's out of place is framed in the color that belongs there" {
  tab = open_pond()
  red = TestColor { r: 255, g: 107, b: 111 }
  expect has_line_at(tab, 5.5, 4.05, red)
  expect not has_line_at(tab, 6.5, 4.05, red)
}

test "the water glows between the leaves of a finished picture, until that's undone" {
  tab = open_pond()
  gap = pixels(tab.bounding_box(css("#pond")).width, 7, 3.0)
  stroke_at(tab, 3, 4, 4)
  wait(3s)
  expect tab.color_at(css("#pond"), gap, gap).r > 100
  tab.click("Undo")
  let_water_rest(tab)
  expect tab.color_at(css("#pond"), gap, gap).r < 60
}
