import test_tabs { css }
import ../helpers { aim_at, forecast, open_pond, stroke_at, tiles }

with test_tabs

test "the forecast shows where a stroke and all of its eddies would leave the leaves" {
  tab = open_pond("/?pond=6")
  expect forecast(tab) == "Forecast 12 out of place"
  aim_at(tab, 4, 2, 1)
  expect tiles(tab, "#forecast", 7) == "...RR.. R.OOO.. RRW.WOO OROWOOO .OW.VOO R.RRWW. R.O...."
  expect forecast(tab) == "With this stroke 19 out of place"
  expect tab.count(css("#forecast .cross")) == 19
  aim_at(tab, 4, 0, 3)
  expect forecast(tab) == "With this stroke all in place"
  expect tiles(tab, "#forecast", 7) == tiles(tab, "#target", 7)
}

test "with no stroke aimed, the forecast lets the waiting eddies die out" {
  tab = open_pond("/?pond=8")
  tab.click("Counterclockwise")
  stroke_at(tab, 4, 0, 2)
  tab.hover("Ponds")
  expect tiles(tab, "#forecast", 7) == "....VR. VVWWVVV V..VGOV .VGVVO. .ORGOO. OWGGOWO OO...OO"
}

test "the forecast can be turned off, and stays off" {
  tab = open_pond()
  tab.click("Show the forecast")
  tab.reload()
  expect tab.is_visible("Read the water yourself") and tab.count(css("#forecast .mosaic")) == 0
  tab.click("Show the forecast")
  expect tab.count(css("#forecast .mosaic")) == 1
}
