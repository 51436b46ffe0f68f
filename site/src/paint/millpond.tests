import test_tabs { BrowserTab, css, wait }
import ../helpers { jumbled_heart, open_pond, painted_leaves }

with test_tabs

// A new canvas is 300 pixels wide, but only 150 high.
test "a pond that opens just as wide as a new canvas is painted whole" {
  tab = open_pond(width: 600, height: 720)
  expect tab.bounding_box(css("#pond")).width == 300.0
  expect painted_leaves(tab, 7) == jumbled_heart
}

// A canvas whose pixels don't match its box is stretched to fit, with no error.
fn expect_pixels_to_match(tab: BrowserTab, pixel_ratio: F64) {
  box = tab.bounding_box(css("#pond"))
  for (name, if_unset, length) in [("width", 300.0, box.width), ("height", 150.0, box.height)] {
    pixels = tab.attribute(css("#pond"), name)?.to_float() else if_unset
    expect pixels.is_near(length * pixel_ratio, pixel_ratio + 1.0)
  }
}

test "the canvas matches the screen's pixels in each of the narrowest windows that it opens in" {
  set_time_limit(120s)
  expect_pixels_to_match(open_pond(width: each(304..=324), height: 900), 1.0)
}

test "the canvas matches the screen's pixels as the window is resized and zoomed" {
  tab = open_pond()
  for (width, height, pixel_ratio) in [(390, 780, 3.0), (600, 720, 1.0), (844, 390, 1.5)] {
    tab.resize(width, height, pixel_ratio: pixel_ratio)
    wait(400ms)
    expect_pixels_to_match(tab, pixel_ratio)
  }
}
