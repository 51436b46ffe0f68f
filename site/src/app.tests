import test_tabs { css }
import ./helpers { open_pond, painted_leaves, tiles }

with test_tabs

const heart = ".RR.RR. RWRRRRR RWRRRRR RRRRRRR .RRRRR. ..RRR.. ...R..."

test "the first screen shows a jumbled heart, and the picture that's wanted" {
  tab = open_pond()
  expect tab.texts(css("h2")) == ["Heart"]
  expect tiles(tab, "#target", 7) == heart
  expect painted_leaves(tab, 7) == ".RR.RR. RWRRRRR RWRRRRR RRRRRRR .RRR... ..RRRR. ...RR.."
}
