import test_tabs { BrowserTab, css }
import ../helpers {
  aim_at, calm, draft_picture, follow_hints, make_moves, open_draft, open_workshop, paint_cell,
  press_all, status, status_after, stroke_at, tiles, won,
}
import ../levels/helpers as drafts { kite, kite_code, kite_moves, kite_picture, longest_moves }
import ../levels/level { clockwise }
import ../rules/helpers as rules { drawing }

with test_tabs

const kite_listed: List<Text> = [
  "1 3×3 counterclockwise col 3, row 3",
  "2 Drift",
  "3 4×4 clockwise col 2, row 1",
]

fn start(tab: BrowserTab, side: Int = 7) -> (Text, Text) {
  (tiles(tab, "#start", side), tab.texts(css("#start small")).join(""))
}

fn refusal(tab: BrowserTab) -> Text? {
  if tab.is_disabled("Finish") { status(tab) } else { none }
}

test "Finish waits for a sound pond, and says what's wrong meanwhile" {
  set_time_limit(120s)
  tab = open_workshop()
  expect refusal(tab) == "End with a stroke." and tab.is_disabled("Add drift")
  make_moves(tab, [clockwise(3, 0, 0)])
  expect refusal(tab) == "The leaves already show the picture."
  tab.click("Paint red")
  paint_cell(tab, 0, 0)
  expect start(tab) == ("....... R...... ....... ....... ....... ....... .......", "2 out of place")
  expect refusal(tab) is none
  make_moves(tab, [:drift])
  expect refusal(tab) == "End with a stroke."
  make_moves(tab, [clockwise(3, 4, 4)])
  expect refusal(tab) == "The picture is whole after move 2."
  tab.click("Remove move 2")
  tab.click("Finish")
  expect tab.texts(css("main h2")) == ["Untitled"]
  stroke_at(tab, 3, 0, 0)
  expect status_after(tab, "Drift") == won and tab.is_visible("3 by 3 paddle, 1 left")

  // The draft stays, and finishing it again opens it from its start.
  tab.back()
  tab.click("Finish")
  expect status(tab) == calm(2)
}

test "the kite that's made by hand has the kite's link" {
  set_time_limit(120s)
  tab = open_workshop()
  for row, colors in drawing(kite_picture).rows {
    for column, color in colors {
      if color == :green { continue }
      tab.click("Paint {color.name}")
      paint_cell(tab, column, row)
    }
  }

  make_moves(tab, kite_moves)
  tab.type("Name", " Kite ")
  expect start(tab) == ("...WG.. ..ROG.. .RVGGO. ...RV.. ...V... ...W... ..W....", "8 out of place")
  tab.click("Finish")
  expect tab.address() == "/?pond={kite_code}" and tab.is_visible("Made by hand")
}

test "the start follows the moves, and Undo brings back a move, a drag or a Clear" {
  set_time_limit(120s)
  tab = open_draft(kite())
  tab.click("Remove move 2")
  expect start(tab) == ("...GV.. ..RWO.. .RVVGO. ...GR.. ....G.. ...W... ..W....", "9 out of place")
  tab.click("Undo")
  tab.click("Remove move 1")
  expect refusal(tab) == "Move 1 drifts on calm water."
  tab.click("Undo")
  tab.click("Paint violet")
  aim_at(tab, 1, 0, 6)
  tab.pointer_down()
  for column in 1..7 { aim_at(tab, 1, column, 6) }
  tab.pointer_up()
  expect draft_picture(tab).ends_with(" VVVVVVV")
  tab.click("Undo")
  expect draft_picture(tab) == kite_picture
  tab.click("Clear")
  expect tab.count(css("#moves li")) == 0
  tab.click("Undo")
  tab.reload()
  expect draft_picture(tab) == kite_picture and tab.value("Name") == "Kite"
  expect tab.texts(css("#moves li")) == kite_listed
}

test "a double click on a move's ✕ removes two moves, and each has its own Undo" {
  tab = open_draft(kite())
  tab.click("3 by 3 paddle")
  tab.double_click("Remove move 1")
  expect tab.texts(css("#moves li")) == ["1 4×4 clockwise col 2, row 1"]
  expect status_after(tab, "Undo") == "Move 1 drifts on calm water."
  expect status_after(tab, "Undo") == "This pond is ready to play."
  expect tab.texts(css("#moves li")) == kite_listed
}

test "the largest pond takes no more moves, has a short link, and is won by the hints" {
  set_time_limit(180s)
  tab = open_draft(kite())
  tab.set_reduced_motion(true)
  tab.click("8 by 8 pond")
  for _ in 0..3 { tab.click("Remove move 1") }
  for move in longest_moves {
    if move != :drift { expect tab.is_disabled("Add drift") }
    make_moves(tab, [move], side: 8)
  }

  stroke_at(tab, 5, 1, 1, side: 8)
  expect tab.count(css("#moves li")) == 13 and tab.is_disabled("3 by 3 paddle")
  tab.click("7 by 7 pond")
  expect tab.is_visible("The pond can't shrink while a stroke covers its last column or row.")
  expect start(tab, side: 8)
    == (
      "O..V...R .W...G.. ....V..G .G.R..O. ...R.... W..G..V. ........ ...W....",
      "25 out of place",
    )
  tab.type("Name", "🍁".repeat(20))
  tab.click("Finish")
  expect tab.texts(css("main h2")) == ["🍁".repeat(20)]
  expect tab.address().size - "/?pond=".size <= 200
  follow_hints(tab)
  expect status(tab) == won
}

test "the name's field takes twenty code points and no more" {
  tab = open_workshop()
  for count in [20, 21] {
    tab.type("Name", "🍁".repeat(count))
    expect tab.value("Name") == "🍁".repeat(20)
  }
}

const mill = "The old mill at dusk"

// Selects `count` characters of the name, after its first `from`.
fn select_in_name(tab: BrowserTab, from: Int, count: Int) {
  tab.press_in("Name", "home")
  for _ in 0..from { tab.press("right") }
  for _ in 0..count { tab.press("shift+right") }
}

test "typing or pasting into a full name takes only the letters that were selected" {
  set_time_limit(120s)
  tab = open_workshop()
  tab.type("Name", mill)
  select_in_name(tab, 0, 0)
  press_all(tab, "M y")
  expect tab.value("Name") == mill
  tab.reload()
  expect tab.value("Name") == mill
  select_in_name(tab, 4, 3)
  tab.paste("Name", "ancient")
  expect tab.value("Name") == "The anc mill at dusk"

  // The caret is just after what went in.
  tab.press("backspace")
  expect tab.value("Name") == "The an mill at dusk"
  tab.press("ctrl+a")
  tab.paste("Name", "The old mill at dusk in winter")
  expect tab.value("Name") == mill
}
