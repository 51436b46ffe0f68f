import test_tabs { css }
import ../helpers { open_pond, painted_leaves }

with test_tabs

const jumbled_heart = ".RR.RR. RWRRRRR RWRRRRR RRRRRRR .RRR... ..RRRR. ...RR.."

// A new canvas is 300 pixels wide, but only 150 high.
test "a pond that opens just as wide as a new canvas is painted whole" {
  tab = open_pond(width: 600, height: 700)
  expect tab.bounding_box(css("#pond")).width == 300.0
  expect painted_leaves(tab, 7) == jumbled_heart
}
