import test_tabs { css }
import ../helpers { open_pond, painted_leaves, tiles }

with test_tabs

// This runs the page's JavaScript, whose own numbers would round a seed from 2^53 up.
test "a link with a huge seed opens the pond that it always has" {
  (code, side, target, start) = each(
    (
      "gust-9007199254740993",
      7,
      "...W... .WWRWW. .W.R.W. WRRRRRW .W.R.W. .WWRWW. ...W...",
      "....WR. .WWW.R. .W.R.R. .WRW.WW ..RR.WW .RW.WW. WW.R...",
    ),
    (
      "storm-9223372036854775807",
      8,
      "..O..O.. .OW..WO. OWO..OWO ...OO... ...OO... OWO..OWO .OW..WO. ..O..O..",
      "..W..... .OWOOOO. ..W..O.W .W..OOWO ...OOO.. .....OWO ..OO.WO. .OO..O..",
    ),
  )

  tab = open_pond("/?pond={code}")
  expect tab.address() == "/?pond={code}"
  expect tiles(tab, "#target", side) == target
  expect painted_leaves(tab, side) == start
}
