import test_tabs { css }
import ../helpers { chosen, draft_picture, open_workshop, press_all, status }

with test_tabs

test "a pond can be made by the keys alone" {
  set_time_limit(120s)
  tab = open_workshop()
  press_all(tab, "left left left left up up up enter right c space down enter z")
  expect tab.texts(css("#aim")) == ["Column 2, row 2 is green"]
  expect draft_picture(tab) == "RO..... ....... ....... ....... ....... ....... ......."
  press_all(tab, "p p s right")
  expect tab.texts(css("#aim")) == ["4 by 4, counterclockwise, from column 2 and row 1"]
  press_all(tab, "enter enter d p p s left escape enter up enter")
  expect tab.texts(css("#moves li"))
    == ["1 4×4 counterclockwise col 2, row 1", "2 Drift", "3 3×3 clockwise col 2, row 1"]
  tab.press_in("Remove move 3", "enter")
  tab.press_in("Remove move 2", "enter")
  expect tab.is_focused(css("#moves"))
  tab.press_in("Finish", "enter")
  expect tab.is_visible("4 by 4 paddle, 1 left") and status(tab).starts_with("Calm water")
}

test "C goes round the colors, and P takes up the paddle that was put down before it changes it" {
  tab = open_workshop()
  for color in ["orange", "gold", "white", "violet", "green", "red"] {
    tab.press("c")
    expect chosen(tab, "Paint") == "Paint {color}"
  }

  for size in [3, 4] {
    tab.press("p")
    expect chosen(tab, "Paddle") == "{size} by {size} paddle" and chosen(tab, "Paint") is none
  }

  tab.press("c")
  expect chosen(tab, "Paint") == "Paint green" and chosen(tab, "Paddle") is none
  tab.press("p")
  expect chosen(tab, "Paddle") == "4 by 4 paddle"
}

test "the help lists the workshop's keys, and an Escape that's held down only closes it" {
  tab = open_workshop()
  press_all(tab, "p left")
  tab.click("How to play")
  expect tab.texts(css(".keys dd")) == ["C", "P", "S", "Esc", "D", "Z"]
  tab.key_down("escape")
  tab.key_repeat("escape")
  tab.key_up("escape")
  expect tab.count(css("dialog")) == 0 and tab.is_enabled("Add stroke")
  tab.press("escape")
  expect tab.is_disabled("Add stroke")
}

test "a brush in the last row outlasts a shrinking pond" {
  tab = open_workshop()
  tab.click("8 by 8 pond")
  press_all(tab, "down down down down z enter up enter")
  expect tab.texts(css("#aim")) == ["Column 4, row 7 is red"]
}

test "random clicks and keys never break the workshop" {
  set_time_limit(120s)
  open_workshop().run_random_steps(60)
}
