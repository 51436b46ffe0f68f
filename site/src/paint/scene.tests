import test_tabs { TestColor, css, wait }
import ../helpers {
  aim_at, has_line_at, let_water_rest, open_pond, painted_leaves, pixels, stroke_at,
}
import ../levels/course
import ../rules/helpers as strokes { clockwise }
import ../rules/water { Water }

with test_tabs

const white = TestColor { r: 255, g: 255, b: 255 }
const foam = TestColor { r: 184, g: 241, b: 245 }

test "the square under the mouse is outlined, until the mouse leaves" {
  tab = open_pond()
  aim_at(tab, 3, 1, 2)
  wait(400ms)
  expect has_line_at(tab, 2.0, 2.09, white) and has_line_at(tab, 3.91, 4.0, white)
  tab.hover("Ponds")
  wait(400ms)
  expect not has_line_at(tab, 2.0, 2.09, white)
}

test "a clockwise stroke's eddies are marked at its top left and bottom right, until they turn" {
  tab = open_pond("/?pond=3")
  stroke_at(tab, 3, 1, 3)
  tab.hover("Ponds")
  wait(400ms)
  expect painted_leaves(tab, 7) == "..RRRRR .RWRW.. RRRRRR. R.WRRRR .WRWW.. ..WWW.. .GWWWG."

  // Each has its number on a disk in its middle.
  expect has_line_at(tab, 2.16, 4.0, foam) and has_line_at(tab, 3.16, 5.0, foam)
  expect not has_line_at(tab, 3.16, 4.0, foam) and not has_line_at(tab, 2.16, 5.0, foam)
  tab.click("Drift")
  let_water_rest(tab)
  expect painted_leaves(tab, 7) == "..RRRRR .RWRW.. RRRRRR. RWRRRRR ..WWW.. ..WWW.. .GWWWG."
  expect not has_line_at(tab, 2.16, 4.0, foam) and tab.is_disabled("Drift")
}

test "a leaf that's out of place is framed in the color that belongs there" {
  tab = open_pond()
  red = TestColor { r: 255, g: 107, b: 111 }
  expect has_line_at(tab, 5.5, 4.05, red)
  expect not has_line_at(tab, 6.5, 4.05, red)
}

test "the water glows between the leaves of a finished picture, until that's undone" {
  tab = open_pond()
  gap = pixels(tab.bounding_box(css("#pond")).width, 7, 3.0)
  stroke_at(tab, 3, 4, 4)
  wait(3s)
  expect tab.color_at(css("#pond"), gap, gap).r > 100
  tab.click("Undo")
  let_water_rest(tab)
  expect tab.color_at(css("#pond"), gap, gap).r < 60
}

test "the arrows and the dashed eddies of an aimed stroke follow its spin" {
  tab = open_pond()
  tab.set_reduced_motion(true)
  aim_at(tab, 3, 2, 0)
  wait(400ms)

  // In still water a clockwise arrow runs from the top to the right, and the other from the bottom.
  along_top_row = [0.5, 0.56, 0.62, 0.68, 0.74]
  expect has_line_at(tab, 4.0, 1.0, white) and not has_line_at(tab, 4.0, 2.0, white)
  expect along_top_row.any(y => has_line_at(tab, 3.87, y, foam))
  tab.press("s")
  wait(400ms)
  expect has_line_at(tab, 4.0, 2.0, white) and not has_line_at(tab, 4.0, 1.0, white)
  expect along_top_row.any(y => has_line_at(tab, 3.13, y, foam))
  expect not along_top_row.any(y => has_line_at(tab, 3.87, y, foam))
}

test "the numbers put an aimed stroke after eddies of its size, and before smaller ones" {
  puzzle = course.levels[0].puzzle()
  var motion = Motion(puzzle.start)
  _ = motion.advance(Water(7, [:stroke(clockwise(4, 0, 0))]).beats, 1.0)
  var scene = Scene {
    motion,
    target: puzzle.target,
    is_at_rest: true,
    aimed: clockwise(3, 0, 0),
    hint: none,
    seconds_since_win: 0.0,
    time: 0.0,
  }

  expect scene.order_labels().map(it => (it.text, it.middle.x)) == [("1,3", 1.5), ("2", 2.5)]
  scene.aimed = clockwise(4, 3, 3)
  expect scene.order_labels().map(it => (it.text, it.middle.x))
    == [("1", 5.0), ("2", 1.5), ("3", 2.5)]
}
