// Swap, as it's played on the page. rules/game.tests has its rules.
import test_tabs { BrowserTab, css, wait }
import ../helpers {
  calm, forecast, let_water_rest, lost, make_moves, open_draft, open_pond, painted_leaves,
  press_all, status, status_after, two_waiting, won,
}
import ../levels/helpers as drafts { drafted, kite_picture }
import ../levels/level { clockwise, counterclockwise }

with test_tabs

fn leaves_at_rest(tab: BrowserTab) -> Text {
  let_water_rest(tab)
  wait(400ms)
  painted_leaves(tab, 7)
}

fn paddles(tab: BrowserTab) -> List<Text> { tab.texts(css("[aria-label=Paddle] button")) }

test "a swap wins a lost game, and that counts like any other win" {
  set_time_limit(120s)
  tab = open_pond("/?pond=8")
  expect tab.is_disabled("Swap")
  make_moves(tab, [clockwise(4, 2, 0)])
  expect tab.is_disabled("Swap")
  make_moves(tab, [counterclockwise(4, 0, 2)])
  expect status(tab) == lost(10)
  expect status_after(tab, "Swap") == won and tab.is_disabled("Swap")
  tab.press("x")
  expect status(tab) == won
  tab.click("Ponds")
  expect tab.is_visible("1 of 15 solved. Play them in any order.")
  tab.reload()
  expect status(tab).starts_with("Calm water") and tab.is_disabled("Undo")
}

test "X swaps the leaves and the forecast, even while the water is turning" {
  set_time_limit(120s)
  tab = open_pond("/?pond=9")
  make_moves(tab, [counterclockwise(3, 2, 3), clockwise(3, 4, 4)])
  expect leaves_at_rest(tab) == "O.....O OO.OO.O OROO.OO OVOOWRO WOOOO.W .WWVOOW ..WVW.."
  expect forecast(tab) == "Forecast 11 out of place"
  swapped = "O.....O OO.OO.O OROO.OO OVOVORO WOOOOOW .WOWWW. ..WVW.."
  tab.press("x")
  expect leaves_at_rest(tab) == swapped and forecast(tab) == "Forecast 7 out of place"
  for pause in [0ms, 600ms] {
    tab.press("x")
    wait(pause)
    expect status(tab) == "The water is turning…" and tab.is_enabled("Swap")
    tab.press("x")
    expect leaves_at_rest(tab) == swapped and forecast(tab) == "Forecast 7 out of place"
  }

  make_moves(tab, [counterclockwise(3, 3, 1)])
  expect status(tab) == won
}

test "a drift swaps with a stroke, the hint goes, and Undo takes back what's now last" {
  set_time_limit(120s)
  tab = open_pond("/?pond=10")
  make_moves(tab, [clockwise(3, 0, 2), clockwise(4, 2, 0), :drift])
  expect status(tab) == "4 eddies will turn on your next move."
  expect status_after(tab, "Hint").starts_with("Hint")
  expect status_after(tab, "Swap") == two_waiting
  expect leaves_at_rest(tab) == "..RR.W. ..WW.R. .RRRWR. RRRRRRR .WRROW. .WGWWW. .WWWOW."
  expect paddles(tab) == ["3×3 1 left", "4×4 0 left"]
  expect status_after(tab, "Undo") == calm(14)
  expect paddles(tab) == ["3×3 1 left", "4×4 1 left"]
}

test "the new order outlasts a reload, and a second swap gives back the first" {
  set_time_limit(120s)
  tab = open_pond("/?pond=7")
  make_moves(tab, [counterclockwise(4, 3, 1), clockwise(3, 2, 2)])
  expect status(tab) == lost(9)
  tab.click("Swap")
  tab.reload()
  expect status(tab) == lost(12)
  expect status_after(tab, "Swap") == lost(9)
  expect status_after(tab, "Swap") == lost(12)
  tab.click("Undo")
  expect paddles(tab) == ["3×3 0 left", "4×4 1 left"]
  expect leaves_at_rest(tab) == ".G..G.. OGGGG.G .GGGVG. ..GWWG. .G.GGGG .GGGGG. ..O.O.."
}

test "two moves that are the same can't be swapped" {
  set_time_limit(120s)
  tab = open_pond("/?pond=12")
  make_moves(tab, [counterclockwise(5, 1, 0), :drift, :drift])
  tab.press("x")
  expect tab.is_disabled("Swap") and status(tab) == "8 eddies will turn on your next move."
  tab.visit("/?pond=9")
  make_moves(tab, [clockwise(3, 4, 4), clockwise(3, 4, 4)])
  expect tab.is_disabled("Swap") and paddles(tab) == ["3×3 1 left"]
}

test "a drift isn't swapped before the first stroke or after the last, and X keeps the hint" {
  set_time_limit(120s)
  tab = open_pond("/?pond=5")
  make_moves(tab, [clockwise(3, 3, 2), :drift])
  hinted = status_after(tab, "Hint")
  tab.press("x")
  expect tab.is_disabled("Swap") and hinted.starts_with("Hint") and status(tab) == hinted
  make_moves(tab, [clockwise(3, 0, 0)])
  leaves = leaves_at_rest(tab)
  tab.press("x")
  expect tab.is_disabled("Swap") and tab.is_visible("Try again")
  tab.reload()
  expect leaves_at_rest(tab) == leaves
}

test "a swap leaves the paddle's size, spin and aim as they were" {
  set_time_limit(120s)
  tab = open_pond("/?pond=15")
  press_all(tab, "left enter right enter p s up")
  aim = tab.texts(css("#aim"))
  expect aim[0].starts_with("4 by 4, counterclockwise") and tab.is_enabled("Swap")
  tab.press("x")
  expect tab.texts(css("#aim")) == aim and tab.is_visible("Stroke")
}

test "the workshop has no Swap, but the pond that's made there does" {
  set_time_limit(120s)
  (small, large) = (counterclockwise(3, 2, 2), clockwise(4, 1, 0))
  tab = open_draft(drafted("Kite", kite_picture, [small, large]))
  tab.press("x")
  expect tab.texts(css("#moves li"))
    == ["1 3×3 counterclockwise col 3, row 3", "2 4×4 clockwise col 2, row 1"]
  tab.click("How to play")
  expect not tab.has_text(css("body"), "Swap")
  for button in ["Close", "Finish"] { tab.click(button) }
  make_moves(tab, [large, small])
  expect status(tab) == lost(7)
  expect status_after(tab, "Swap") == won
  tab.click("Ponds")
  expect tab.is_visible("0 of 15 solved. Play them in any order.")
}
