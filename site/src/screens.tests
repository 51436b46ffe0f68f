// How the page fits screens of each size. test/scrollbar.py tries it beside a scrollbar too.
import test_tabs { BoundingBox, BrowserTab, css }
import ./helpers { open_draft, open_pond, open_workshop, status }
import ./levels/helpers as drafts { address_of, drafted, grown_kite, kite, longest_moves }

with test_tabs

test "on each kind of screen, the pond and the Stroke button are in view together" {
  (width, height) = each((360, 640), (390, 780), (844, 390), (820, 1180), (1366, 650))
  tab = open_pond("/?pond=15")
  tab.resize(width, height)
  tab.press("h")
  expect not tab.overflows_horizontally(css("html"))
  (pond, button) = (tab.bounding_box(css("#pond")), tab.bounding_box("Stroke"))
  expect not pond.overlaps(button) and pond.width.is_near(pond.height, 1.0)
  for box in [pond, button] { expect box.y >= 0.0 and box.y + box.height <= F64(height) }
}

// The storm has every size of paddle, and the longest caption.
test "on each kind of screen, no text spills out, or moves the pond or the picture" {
  set_time_limit(120s)
  (width, height) = each((320, 568), (344, 882), (390, 780), (640, 360), (820, 1180), (1366, 650))
  tab = open_pond("/?pond=storm-9223372036854775807", width: width, height: height)
  fixtures = css("#pond, #target .mosaic")
  at_first = tab.bounding_boxes(fixtures)
  for control in [css("#pond"), "Show the forecast"] {
    tab.tap(control)
    expect tab.bounding_boxes(fixtures) == at_first
    expect not tab.overflows_horizontally(css("html, hgroup, figure, figcaption, .picker"))
  }
}

test "at 390 by 780 there's a margin below the last buttons, even with the longest status" {
  tab = open_pond("/?pond=15", width: 390, height: 780)
  tab.set_reduced_motion(true)
  at_first = tab.bounding_box(css(".tools"))
  expect at_first.y + at_first.height <= 780.0 - 8.0
  for control in [css("#pond"), "Stroke", "Hint", css("#pond")] { tab.tap(control) }
  expect status(tab).starts_with("Hint: undo") and tab.is_visible("Lift")
  expect tab.bounding_box(css(".tools")) == at_first
}

// The pond's widths are those that style.css works out from the screen's size alone.
test "on each kind of screen, the five tools fit in one row and take nothing from the pond" {
  set_time_limit(120s)
  (width, height, pond_width) =
    each((320, 568, 288.0), (390, 780, 360.0), (640, 360, 256.0), (1366, 650, 562.0))
  tab = open_pond("/?pond=15", width: width, height: height)
  expect tab.texts(css(".tools button")) == ["Drift", "Undo", "Swap", "Restart", "Hint"]
  expect not tab.overflows_horizontally(css("html, .tools, .tools button"))
  row = tab.bounding_box(css(".tools"))
  expect tab.bounding_boxes(css(".tools button")).all(box => box.y == row.y and box.width >= 44.0)
  expect row.height <= 42.0 and tab.bounding_box(css("#pond")).width == pond_width
}

test "on a phone, turning the forecast off leaves the picture and the pond as they were" {
  tab = open_pond(width: 360, height: 640)
  (picture, pond) = (tab.bounding_box(css("#target .mosaic")), tab.bounding_box(css("#pond")))
  tab.click("Show the forecast")
  expect tab.bounding_box(css("#target .mosaic")) == picture
  expect tab.bounding_box(css("#pond")) == pond
}

test "the picture and the forecast are the same size, and aiming and lifting move nothing" {
  set_time_limit(120s)
  (width, height) = each((320, 568), (344, 882), (390, 780), (640, 360), (1280, 800))
  tab = open_pond("/?pond=15", width: width, height: height)
  (picture, forecast) =
    (tab.bounding_box(css("#target .mosaic")), tab.bounding_box(css("#forecast .mosaic")))
  expect picture.width.is_near(forecast.width, 0.1) and picture.height.is_near(forecast.height, 0.1)

  // The smallest screens have to scroll to Lift, so the pond is measured from the picture.
  pond = tab.bounding_box(css("#pond"))
  for control in [css("#pond"), "Lift"] {
    tab.tap(control)
    scrolled = picture.y - tab.bounding_box(css("#target .mosaic")).y
    expect tab.bounding_box(css("#pond")) == BoundingBox { ..pond, y: pond.y - scrolled }
    expect not tab.overflows_horizontally(css("html, hgroup, figure, figcaption, .standing"))
  }
}

test "the widest names fit on each kind of screen" {
  set_time_limit(120s)
  (width, height) = each((320, 568), (640, 360), (1366, 650))
  tab = open_pond(width: width, height: height)
  for letter in ["🍁", "W"] {
    tab.visit(address_of(kite(name: letter.repeat(20))))
    expect not tab.overflows_horizontally(css("html, hgroup, h2"))
  }
}

test "the widest names fit in the list, and in the question, on the narrowest screen" {
  tab = open_draft(kite(name: "W".repeat(20)), width: 320, height: 568)
  for target in ["Finish", "Ponds", "Delete {"W".repeat(20)}"] { tab.tap(target) }
  expect not tab.overflows_horizontally(css("dialog, #my-ponds li"))
}

test "on each kind of screen, nothing spills out of the workshop or moves its controls" {
  set_time_limit(120s)
  (width, height) = each((320, 568), (390, 780), (640, 360), (820, 1180), (1366, 650))
  tab = open_draft(drafted("W".repeat(20), grown_kite, longest_moves), width: width, height: height)
  expect not tab.overflows_horizontally(
    css("html, main, figure, .picker, .tools, .tools button, #moves, li")
  )
  at_first = depth_of_controls(tab)
  for control in ["Clear", "3 by 3 paddle"] { tab.tap(control) }
  expect depth_of_controls(tab) == at_first
}

test "on a short laptop screen, Finish is in view" {
  finish = open_workshop(width: 1366, height: 650).bounding_box(css(".standing"))
  expect finish.y + finish.height <= 650.0
}

// A tap may scroll the page, so this is measured from the name.
fn depth_of_controls(tab: BrowserTab) -> F64 {
  tab.bounding_box(css(".controls")).y - tab.bounding_box("Name").y
}
