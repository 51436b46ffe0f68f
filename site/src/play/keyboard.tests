import test_tabs { css }
import ../helpers { open_pond, open_workshop, press_all }

with test_tabs

test "each arrow moves the square by one cell, and stops at the bank" {
  tab = open_pond()
  press_all(tab, "down left")
  expect tab.texts(css("#aim")) == ["3 by 3, clockwise, from column 2 and row 4"]
  press_all(tab, "down down down up right")
  expect tab.texts(css("#aim")) == ["3 by 3, clockwise, from column 3 and row 4"]
}

test "an arrow aims with Shift held, but not with Control, Alt or Meta, on either screen" {
  (address, at_first, moved) = each(
    (
      "/?pond=1",
      "3 by 3, clockwise, from column 2 and row 3",
      "3 by 3, clockwise, from column 2 and row 4",
    ),
    ("/?workshop", "Column 3, row 4 is green", "Column 3, row 5 is green"),
  )

  tab = open_pond(address)
  for key in ["left", "ctrl+down", "alt+down", "meta+down"] {
    tab.press(key)
    expect tab.texts(css("#aim")) == [at_first]
  }

  tab.press("shift+down")
  expect tab.texts(css("#aim")) == [moved]
}

test "Escape only closes a dialog, even if it's held down" {
  tab = open_pond()
  tab.press("left")
  tab.click(each("Ponds", "How to play"))
  if each(false, true) { tab.click(css("dialog h2")) }
  tab.key_down("escape")
  expect tab.count(css("dialog")) == 0 and tab.is_visible("Stroke")
  tab.key_repeat("escape")
  tab.key_up("escape")
  expect tab.is_visible("Stroke")
  tab.press("escape")
  expect not tab.is_visible("Stroke")
}

test "the name's field keeps its own keys" {
  tab = open_workshop()
  press_all(tab, "up enter")
  tab.focus("Name")
  press_all(tab, "z p left c")
  expect tab.value("Name") == "zcp" and tab.is_enabled("Undo")
  expect tab.attribute("Paint red", "aria-pressed") == "true"
}
