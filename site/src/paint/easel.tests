import test_tabs { wait }
import ../helpers { has_line_at, open_draft }
import ../levels/helpers as drafts { kite, kite_moves }
import ./helpers as paints { cells_of, foam, pink }

with test_tabs

test "the solution's strokes are outlined and numbered on the picture while a paddle is in hand" {
  tab = open_draft(kite())
  for (tool, is_shown) in [("3 by 3 paddle", true), ("Paint red", false)] {
    tab.click(tool)
    wait(400ms)
    expect has_line_at(tab, 3.0, 4.93, foam) == is_shown
    expect has_line_at(tab, 2.0, 0.18, pink) == is_shown

    // These points are on the rims of the numbers' disks.
    for (x, y, tint) in [
      (2.43, 2.27, foam),
      (4.57, 4.73, foam),
      (1.54, 0.38, pink),
      (4.46, 3.62, pink),
    ] {
      expect has_line_at(tab, x, y, tint) == is_shown
    }
  }
}

test "each stroke has its move's number in its first and last cells, and a drift has none" {
  expect cells_of(tags_of(numbered_outlines(kite_moves)))
    == [(1, 2, 2), (1, 4, 4), (3, 1, 0), (3, 4, 3)]
}
